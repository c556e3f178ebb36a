"""What the Python scripts have in common."""
import os
import subprocess

PROGRAM = os.environ["PROGRAM"]


def run(command, given="", seconds=None, **settings):
    """Runs the built program, which has to succeed, with any settings added to its environment."""
    done = subprocess.run(
        [PROGRAM, *command.split()], input=given, capture_output=True, text=True, timeout=seconds,
        env=os.environ | settings)
    assert done.returncode == 0, f"{command[:200]}: {done.stderr}{given[:200]}"
    return done

"""Makes the demo's practice tree, as an instructor would."""
import os
import subprocess

MAKE_TREE = os.path.join(os.path.dirname(__file__), "../demo/make-tree.sh")


def demo_tree(name):
    subprocess.run(["sh", MAKE_TREE, name], check=True)
    return os.path.realpath(name)

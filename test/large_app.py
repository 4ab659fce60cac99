"""An app of 5,000 files, for the scripts in which 64 workers load it."""
from rig import make_release

# A worker's program can begin with this.
LOADING = """
import os, sys

def load_old_code():
    for number in range(5000):
        open(f"releases/r1/lib/{number // 10}/{number}.py", "rb").close()
    open("releases/r1/app.py").close()
"""

# Every eighth worker takes its form from the next release.
FORMS = ["r2" if number % 8 == 0 else "r1" for number in range(64)]
VERDICT_BY_FORM = {"r1": "fits r1, by 5,002 files.", "r2": "is MIXED: no single release explains its 5,002 files."}


def make_releases(*names):
    """They differ only in app.py and form.html."""
    paths = [f"lib/{number // 10}/{number}.py" for number in range(5000)]
    library = {path: path * 50 for path in paths}
    for name in names:
        make_release(f"releases/{name}", library | {"app.py": name, "form.html": name})

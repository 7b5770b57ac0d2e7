"""Unpacks the data that an earlier release saved. Each archive here has the store's files, and may
have shown.json, which is each player's challenges as that release listed them."""
import contextlib, json, tempfile, zipfile
from pathlib import Path


@contextlib.contextmanager
def old_data(archive_name):
    """Gives a folder for `running_server`, and what's in shown.json, or None if there isn't one."""
    with tempfile.TemporaryDirectory() as folder, zipfile.ZipFile(Path(__file__).parent / archive_name) as archive:
        data, shown = Path(folder, "data"), None
        data.mkdir()
        for name in archive.namelist():
            if name == "shown.json":
                shown = json.loads(archive.read(name))
            else:
                (data / Path(name).name).write_bytes(archive.read(name))
        yield folder, shown

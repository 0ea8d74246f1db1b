"""Runs the service on a DATA folder that an older build wrote."""
import os
import tarfile

from .service import Service


class OldData(Service):
    """The data has one pour, which owner0 owns and hand0 crews."""

    def __init__(self, archive):
        """`archive` names a tar file beside this one, which holds a folder named data."""
        self.archive = os.path.join(os.path.dirname(__file__), archive)

    def prepare(self):
        with tarfile.open(self.archive) as saved:
            saved.extractall(self.folder.name)

    def records(self):
        """Returns the pour and its loads."""
        pour = self.expect(200, "owner0", "GET", "/pours/1")
        return pour, self.expect(200, "owner0", "GET", "/pours/1/loads")["loads"]

    def records_after_kill(self):
        self.kill()
        self.start()
        return self.records()

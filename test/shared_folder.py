#!/usr/bin/env python3
# Tests the built program, $PROGRAM, beside other processes. It runs in an empty folder.
import contextlib
import fcntl
import os
import signal
import struct
import subprocess
import time
from pathlib import Path

EXAMPLE = Path(__file__).resolve().parent.parent / "example"
BRACKET = (EXAMPLE / "bracket.bend").read_bytes()
CHUTE = (EXAMPLE / "chute.bend").read_bytes()
BEND = b'{"length_mm":900,"offset_mm":0,"punch":"gooseneck","die":"V24"}'
LARGEST = b'{"material":"S235","thickness_mm":3,"bends":[%s]}' % b",".join([BEND] * 258_000)

drop = Path("drop")
log = Path("log")


def case(test):
    """Runs a test at once, in a folder of its own."""
    os.mkdir(test.__name__)
    os.chdir(test.__name__)
    drop.mkdir()
    test()
    os.chdir("..")


def heed_signals():
    """A script that's run in the background or by nohup passes these on as ignored."""
    for number in [signal.SIGINT, signal.SIGHUP]:
        signal.signal(number, signal.SIG_DFL)


@contextlib.contextmanager
def watcher():
    command = [os.environ["PROGRAM"], "--shop", EXAMPLE / "shop.json", drop]
    with log.open("w") as stderr:
        process = subprocess.Popen(command, stderr=stderr, preexec_fn=heed_signals)
    try:
        wait_for(60, lambda: "watching" in log.read_text())
        yield process
    finally:
        process.kill()
        process.wait()


def wait_for(seconds, is_done):
    deadline = time.monotonic() + seconds
    while not is_done():
        assert time.monotonic() < deadline, f"not within {seconds} s:\n{log.read_text()[-2000:]}"
        time.sleep(0.05)


def is_accepted(name):
    return (drop / f"{name}.crowning.json").exists()


def is_rejected(name):
    files = [drop / "rejected" / name, drop / "rejected" / f"{name}.reasons.txt"]
    return all(file.exists() for file in files) and not is_accepted(name)


@case
def an_idle_watcher_ends_by_the_signal_that_it_gets():
    for number in [signal.SIGINT, signal.SIGHUP]:
        with watcher() as process:
            process.send_signal(number)
            assert process.wait(60) == -number  # An exit with 128 + number would be positive.
            assert log.read_text() == "watching drop\n"


def lease_on(name, contents):
    """Writes a file and takes a lease on it, which lasts until the result is closed."""
    signal.signal(signal.SIGIO, signal.SIG_IGN)  # This is how the system asks for it back.
    path = drop / name
    path.parent.mkdir(parents=True, exist_ok=True)
    path.write_bytes(contents)
    file = path.open("rb")
    fcntl.fcntl(file, fcntl.F_SETLEASE, fcntl.F_WRLCK)
    return file


@case
def leased_programs_wait_while_the_others_carry_on():
    (drop / "a.bend").write_bytes(BRACKET)
    with watcher():
        wait_for(60, lambda: is_accepted("a.bend"))
        names = [f"leased{number}.bend" for number in range(20)]
        leases = [lease_on(name, BRACKET) for name in names]
        time.sleep(2)
        (drop / "a.bend").write_bytes(CHUTE)
        (drop / "new.bend").write_bytes(BRACKET)
        wait_for(5, lambda: is_rejected("a.bend") and is_accepted("new.bend"))

        wait_for(23, lambda: all(name in log.read_text() for name in names))
        assert sorted(path.name for path in drop.rglob("leased*")) == sorted(names)
        assert all((drop / name).exists() for name in names)

        for lease in leases:
            lease.close()
        wait_for(5, lambda: all(is_accepted(name) for name in names))
        assert log.read_text().count("another process holds") == 20


@case
def leased_crowning_files_reasons_and_stranded_programs_delay_nothing():
    leases = [
        lease_on("a.bend.crowning.json", b"old"),
        lease_on("rejected/b.bend.reasons.txt", b"old"),
        lease_on(".crownwatch-holding/1/c.bend", BRACKET),
        lease_on("d.bend", CHUTE),
    ]
    (drop / "a.bend").write_bytes(BRACKET)
    (drop / "b.bend").write_bytes(CHUTE)
    (drop / "d.bend.crowning.json").write_bytes(b"old")
    with watcher():
        wait_for(5, lambda: "accepted a.bend" in log.read_text() and not is_accepted("d.bend"))
        wait_for(5, lambda: "holds rejected/b.bend.reasons.txt" in log.read_text())
        assert "can't bring back .crownwatch-holding/1/c.bend" in log.read_text()

        for lease in leases:
            lease.close()
        wait_for(5, lambda: is_rejected("b.bend") and is_rejected("d.bend"))


def append_the_bracket_slowly(name, after_a_second=lambda: None):
    for count, at in enumerate(range(0, len(BRACKET), 4)):
        if count == 5:
            after_a_second()
        with (drop / name).open("ab") as file:
            file.write(BRACKET[at : at + 4])
        time.sleep(0.2)


def count_accepted(folder):
    return len(list((drop / folder).glob("*.crowning.json")))


@case
def a_program_stays_whole_while_a_large_folder_is_renamed():
    (drop / "job").mkdir()
    for number in range(6000):
        (drop / f"job/{number}.bend").write_bytes(BRACKET)
    with watcher():
        wait_for(300, lambda: count_accepted("job") == 6000)
        time.sleep(3)
        append_the_bracket_slowly("a.bend", lambda: (drop / "job").rename(drop / "done"))
        assert not (drop / "rejected").exists()
        wait_for(300, lambda: is_accepted("a.bend") and count_accepted("done") == 6000)
        assert (drop / "a.bend").read_bytes() == BRACKET and not (drop / "rejected").exists()


@case
def a_program_stays_whole_behind_four_large_ones():
    names = ["1.bend", "2.bend", "3.bend", "4.bend", "z.bend"]
    for name in names:
        Path(name).write_bytes(BRACKET if name == "z.bend" else LARGEST)
    with watcher():
        for name in names:
            Path(name).rename(drop / name)
        time.sleep(1.1)
        (drop / "z.bend").write_bytes(b"")
        append_the_bracket_slowly("z.bend")
        assert not (drop / "rejected").exists()
        wait_for(60, lambda: all(is_accepted(name) for name in names))
        assert (drop / "z.bend").read_bytes() == BRACKET and not (drop / "rejected").exists()


@case
def the_largest_programs_are_compared_with_their_crowning_in_a_locked_folder():
    (drop / "job").mkdir()
    for name in ["job/a.bend", "job/b.bend"]:
        (drop / name).write_bytes(LARGEST)
    with watcher():
        wait_for(60, lambda: count_accepted("job") == 2)

    (drop / "job/a.bend").write_bytes(LARGEST.replace(b"V24", b"V12"))
    folder = os.open(drop / "job", os.O_RDONLY)
    fcntl.flock(folder, fcntl.LOCK_EX)
    with watcher():
        wait_for(60, lambda: log.read_text().count("is locked") >= 2)
        assert (drop / "job/a.bend").exists() and not is_accepted("job/a.bend")
        assert is_accepted("job/b.bend")
    os.close(folder)


ACL = "system.posix_acl_access"


def acl_that_admits(user):
    """Only the owner and this user may use the folder, though its mode shows as 770."""
    entries = [(0x01, 7, -1), (0x02, 7, user), (0x04, 0, -1), (0x10, 7, -1), (0x20, 0, -1)]
    return struct.pack("<I", 2) + b"".join(struct.pack("<HHi", *entry) for entry in entries)


def permissions(folder):
    stat = folder.stat()
    acl = os.getxattr(folder, ACL) if ACL in os.listxattr(folder) else None
    return oct(stat.st_mode), stat.st_uid, stat.st_gid, acl


@case
def rejected_folders_are_like_those_they_stand_for():
    modes = {".": 0o2775, "team": 0o2775, "private": 0o700, "listed": 0o700}
    for name, mode in modes.items():
        (drop / name).mkdir(exist_ok=True)
        if os.geteuid() == 0:
            os.chown(drop / name, 1234, 4321)
        (drop / name).chmod(mode)
        (drop / name / "a.bend").write_bytes(CHUTE)

    # Every new folder would admit user 999, though none of these does.
    os.setxattr(drop, "system.posix_acl_default", acl_that_admits(999))
    os.setxattr(drop / "listed", ACL, acl_that_admits(1000))
    with watcher():
        wait_for(60, lambda: all(is_rejected(f"{name}/a.bend") for name in modes))
        for name in modes:
            assert permissions(drop / "rejected" / name) == permissions(drop / name), name
        assert (drop / ".crownwatch-holding").stat().st_mode & 0o777 == 0o700

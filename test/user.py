"""Makes modes count for a script and the programs that it starts, even if it's run as root."""
import atexit
import ctypes
import os

PR_CAPBSET_DROP, CAPABILITY_VERSION_3 = 24, 0x20080522
CAP_DAC_OVERRIDE, CAP_DAC_READ_SEARCH = 1, 2


def obey_modes():
    """Gives up the right to ignore modes, for good. The user stays the same."""
    libc = ctypes.CDLL(None)
    header = (ctypes.c_uint32 * 2)(CAPABILITY_VERSION_3, 0)
    sets = (ctypes.c_uint32 * 6)()  # effective, permitted and inheritable, low halves first
    assert libc.capget(header, sets) == 0
    for right in [CAP_DAC_OVERRIDE, CAP_DAC_READ_SEARCH]:
        # Root would get it back in each new program.
        assert os.geteuid() != 0 or libc.prctl(PR_CAPBSET_DROP, right, 0, 0, 0) == 0
        for index in range(3):
            sets[index] &= ~(1 << right)
    assert libc.capset(header, sets) == 0


def restrict(place, mode):
    """Sets a mode until the script ends, when the tree has to be removable again."""
    atexit.register(os.chmod, place, os.stat(place).st_mode)
    os.chmod(place, mode)

//! The few system calls that std doesn't offer.

use std::ffi::{c_int, c_short};
use std::io::{self, ErrorKind, Write};
use std::os::fd::{AsRawFd, RawFd};

const IS_LINUX: bool = cfg!(any(target_os = "linux", target_os = "android"));

pub const SIGCHLD: c_int = if IS_LINUX { 17 } else { 20 };
const SIG_DFL: usize = 0;
const POLLOUT: c_short = 4;

#[repr(C)]
struct PollFd {
    fd: RawFd,
    events: c_short,
    revents: c_short,
}

extern "C" {
    fn poll(fds: *mut PollFd, count: usize, timeout: c_int) -> c_int;
    fn signal(number: c_int, handler: usize) -> usize;
}

pub fn restore_default(number: c_int) {
    // SAFETY: This installs no code of ours.
    unsafe { signal(number, SIG_DFL) };
}

/// Waits until one of these has the events or is closed, and returns which ones do.
fn wait_for<const N: usize>(fds: [RawFd; N], events: c_short) -> io::Result<[bool; N]> {
    let mut fds = fds.map(|fd| PollFd {
        fd,
        events,
        revents: 0,
    });

    // SAFETY: The array has N entries.
    while unsafe { poll(fds.as_mut_ptr(), N, -1) } < 0 {
        let error = io::Error::last_os_error();
        if error.kind() != ErrorKind::Interrupted {
            return Err(error);
        }
    }
    Ok(fds.map(|fd| fd.revents != 0))
}

/// An output that waits for its reader even if it's non-blocking. Other processes share that flag,
/// so it isn't ours to clear.
pub struct Blocking<W>(pub W);

impl<W: AsRawFd> Blocking<W> {
    fn retry<T>(&mut self, call: impl Fn(&mut W) -> io::Result<T>) -> io::Result<T> {
        loop {
            match call(&mut self.0) {
                Err(error) if error.kind() == ErrorKind::WouldBlock => {
                    wait_for([self.0.as_raw_fd()], POLLOUT)?;
                }
                result => return result,
            }
        }
    }
}

impl<W: Write + AsRawFd> Write for Blocking<W> {
    fn write(&mut self, bytes: &[u8]) -> io::Result<usize> {
        self.retry(|out| out.write(bytes))
    }

    fn flush(&mut self) -> io::Result<()> {
        self.retry(W::flush)
    }
}

//! The few system calls that std doesn't offer.

use std::ffi::{c_int, c_short, c_ulong, c_void};
use std::io::{self, ErrorKind, Write};
use std::os::fd::{AsRawFd, RawFd};

const IS_LINUX: bool = cfg!(any(target_os = "linux", target_os = "android"));

pub const SIGINT: c_int = 2;
pub const SIGKILL: c_int = 9;
pub const SIGTERM: c_int = 15;
pub const SIGCHLD: c_int = if IS_LINUX { 17 } else { 20 };
const SIG_DFL: usize = 0;
const SIG_IGN: usize = 1;
pub const POLLIN: c_short = 1;
const POLLOUT: c_short = 4;
const FIONREAD: c_ulong = if IS_LINUX { 0x541b } else { 0x4004_667f };

#[repr(C)]
struct PollFd {
    fd: RawFd,
    events: c_short,
    revents: c_short,
}

extern "C" {
    fn ioctl(fd: RawFd, request: c_ulong, ...) -> c_int;
    fn kill(id: i32, number: c_int) -> c_int;
    fn poll(fds: *mut PollFd, count: usize, timeout: c_int) -> c_int;
    fn signal(number: c_int, handler: usize) -> usize;
    fn raise(number: c_int) -> c_int;
    fn write(fd: RawFd, bytes: *const c_void, count: usize) -> isize;
}

pub fn restore_default(number: c_int) {
    // SAFETY: This installs no code of ours.
    unsafe { signal(number, SIG_DFL) };
}

/// Whoever started us with a signal ignored, as a script does for a background job, meant it.
pub fn catch_unless_ignored(number: c_int, handler: extern "C" fn(c_int)) {
    // SAFETY: The one handler only uses atomics and `write_byte`.
    unsafe {
        if signal(number, SIG_IGN) != SIG_IGN {
            signal(number, handler as usize);
        }
    }
}

pub fn send(number: c_int, id: u32) {
    // SAFETY: This touches no memory. It fails if the process is gone or isn't ours to signal.
    unsafe { kill(id as i32, number) };
}

pub fn end_by(number: c_int) -> ! {
    restore_default(number);

    // SAFETY: This runs no code of ours.
    unsafe { raise(number) };

    // A container's first process can't be ended by its own signal.
    std::process::exit(128 + number)
}

/// A signal handler may call this.
pub fn write_byte(fd: RawFd, byte: u8) {
    // SAFETY: The pointer is to one byte.
    unsafe { write(fd, (&raw const byte).cast(), 1) };
}

/// Returns how many bytes a pipe holds.
pub fn unread(fd: RawFd) -> io::Result<u64> {
    let mut count: c_int = 0;

    // SAFETY: This request writes one int.
    if unsafe { ioctl(fd, FIONREAD, &raw mut count) } < 0 {
        return Err(io::Error::last_os_error());
    }
    Ok(count as u64)
}

/// Waits until one of these has the events or is closed, and returns which ones do.
pub fn wait_for<const N: usize>(fds: [RawFd; N], events: c_short) -> io::Result<[bool; N]> {
    let mut fds = fds.map(|fd| PollFd {
        fd,
        events,
        revents: 0,
    });

    // SAFETY: The array has N entries.
    while unsafe { poll(fds.as_mut_ptr(), N, -1) } < 0 {
        let error = io::Error::last_os_error();
        if error.kind() != ErrorKind::Interrupted {
            return Err(error);
        }
    }
    Ok(fds.map(|fd| fd.revents != 0))
}

/// An output that waits for its reader even if it's non-blocking. Other processes share that flag,
/// so it isn't ours to clear.
pub struct Blocking<W>(pub W);

impl<W: AsRawFd> Blocking<W> {
    fn retry<T>(&mut self, call: impl Fn(&mut W) -> io::Result<T>) -> io::Result<T> {
        loop {
            match call(&mut self.0) {
                Err(error) if error.kind() == ErrorKind::WouldBlock => {
                    wait_for([self.0.as_raw_fd()], POLLOUT)?;
                }
                result => return result,
            }
        }
    }
}

impl<W: Write + AsRawFd> Write for Blocking<W> {
    fn write(&mut self, bytes: &[u8]) -> io::Result<usize> {
        self.retry(|out| out.write(bytes))
    }

    fn flush(&mut self) -> io::Result<()> {
        self.retry(W::flush)
    }
}

//! Turns SIGINT and SIGTERM into the end of every job, so that their text is shown as usual.

use crate::process::{Cutoff, Process};
use crate::unix::{self, SIGINT, SIGKILL, SIGTERM};
use std::ffi::c_int;
use std::io::{self, PipeReader, PipeWriter, Read};
use std::os::fd::IntoRawFd;
use std::sync::atomic::{AtomicI32, Ordering::SeqCst};
use std::sync::Arc;
use std::thread::{self, JoinHandle};
use std::time::Duration;

const TIME_TO_EXIT: Duration = Duration::from_secs(1);

/// The first signal that came, or 0.
static CAUGHT: AtomicI32 = AtomicI32::new(0);

/// The handler can do next to nothing itself, so it wakes a thread by writing to this pipe.
static ALARM_FD: AtomicI32 = AtomicI32::new(-1);

extern "C" fn on_signal(signal: c_int) {
    if CAUGHT.compare_exchange(0, signal, SeqCst, SeqCst).is_ok() {
        unix::write_byte(ALARM_FD.load(SeqCst), signal as u8);
    }
}

pub fn caught() -> Option<c_int> {
    Some(CAUGHT.load(SeqCst)).filter(|&signal| signal != 0)
}

pub struct Interrupt {
    alarm: PipeReader,
    cutoff: PipeWriter,
}

impl Interrupt {
    /// Call this before any job starts.
    pub fn catch() -> io::Result<(Self, Cutoff)> {
        let (alarm, writer) = io::pipe()?;
        ALARM_FD.store(writer.into_raw_fd(), SeqCst);
        let (reader, cutoff) = io::pipe()?;
        unix::catch_unless_ignored(SIGINT, on_signal);
        unix::catch_unless_ignored(SIGTERM, on_signal);
        Ok((Self { alarm, cutoff }, Cutoff(Arc::new(reader))))
    }

    /// Stops the jobs when a signal comes. It has its own thread, since the output may be stuck.
    pub fn pass_on(mut self, processes: Vec<Process>) -> io::Result<JoinHandle<()>> {
        thread::Builder::new().spawn(move || {
            let mut signal = [0];
            self.alarm
                .read_exact(&mut signal)
                .expect("the pipe is never closed");
            processes
                .iter()
                .for_each(|job| job.signal(signal[0].into()));
            thread::sleep(TIME_TO_EXIT);
            processes.iter().for_each(|job| job.signal(SIGKILL));
            drop(self.cutoff);
        })
    }
}

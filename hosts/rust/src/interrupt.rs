//! Turns SIGINT and SIGTERM into the end of every job, so that their text is shown as usual.

use crate::cutoff;
use crate::process::Process;
use crate::unix::{self, SIGINT, SIGKILL, SIGTERM};
use std::ffi::c_int;
use std::io::{self, PipeReader, Read};
use std::os::fd::IntoRawFd;
use std::sync::atomic::{AtomicI32, Ordering::SeqCst};
use std::thread::{self, JoinHandle};
use std::time::Duration;

const TIME_TO_EXIT: Duration = Duration::from_secs(1);

/// The first signal that came, or 0.
static CAUGHT: AtomicI32 = AtomicI32::new(0);

/// The handler can do next to nothing itself, so it wakes a thread by writing to this pipe.
static ALARM_FD: AtomicI32 = AtomicI32::new(-1);

extern "C" fn on_signal(signal: c_int) {
    if CAUGHT.compare_exchange(0, signal, SeqCst, SeqCst).is_ok() {
        unix::write_byte(ALARM_FD.load(SeqCst), signal as u8);
    }
}

pub fn caught() -> Option<c_int> {
    Some(CAUGHT.load(SeqCst)).filter(|&signal| signal != 0)
}

pub struct Interrupt {
    alarm: PipeReader,
}

impl Interrupt {
    /// Call this before any job starts.
    pub fn catch() -> io::Result<Self> {
        let (alarm, writer) = io::pipe()?;
        ALARM_FD.store(writer.into_raw_fd(), SeqCst);
        unix::catch_unless_ignored(SIGINT, on_signal);
        unix::catch_unless_ignored(SIGTERM, on_signal);
        Ok(Self { alarm })
    }

    /// When a signal comes, stops the jobs and then ends their output. It has its own thread, since
    /// our output may be stuck.
    pub fn pass_on(
        mut self,
        processes: Vec<Process>,
        trigger: cutoff::Trigger,
    ) -> io::Result<JoinHandle<()>> {
        thread::Builder::new().spawn(move || {
            let mut signal = [0];
            self.alarm
                .read_exact(&mut signal)
                .expect("the pipe is never closed");
            processes
                .iter()
                .for_each(|job| job.signal(signal[0].into()));
            thread::sleep(TIME_TO_EXIT);
            processes.iter().for_each(|job| job.signal(SIGKILL));
            trigger.end_all_output();
        })
    }
}

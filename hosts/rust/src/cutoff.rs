//! Ends every job's output at once, even if a daemon still holds its pipe open.
//!
//! The cutoff is a pipe that nothing is ever written to. Each job's reader waits for that pipe as
//! well as its own, so closing it wakes them all.

use crate::unix;
use std::io::{self, PipeReader, PipeWriter, Read};
use std::os::fd::AsRawFd;
use std::sync::Arc;

pub fn new() -> io::Result<(Trigger, Watch)> {
    let (reader, writer) = io::pipe()?;
    Ok((Trigger(writer), Watch(Arc::new(reader))))
}

/// Sets off the cutoff. Dropping it does that too.
pub struct Trigger(PipeWriter);

impl Trigger {
    /// Ends each job's output with what its own pipe now holds.
    pub fn end_all_output(self) {
        drop(self.0);
    }
}

/// Lets a job's reader see the cutoff.
#[derive(Clone)]
pub struct Watch(Arc<PipeReader>);

/// Reads a job's pipe, until its end or the cutoff.
pub struct UntilCutoff {
    pipe: PipeReader,
    watch: Watch,
    /// What's left to read after the cutoff. A daemon may go on writing, so it's counted just once.
    left: Option<u64>,
}

impl UntilCutoff {
    pub fn new(pipe: PipeReader, watch: &Watch) -> Self {
        Self {
            pipe,
            watch: watch.clone(),
            left: None,
        }
    }
}

impl Read for UntilCutoff {
    fn read(&mut self, buffer: &mut [u8]) -> io::Result<usize> {
        if self.left.is_none() {
            let fds = [self.pipe.as_raw_fd(), self.watch.0.as_raw_fd()];
            let [_, is_cut_off] = unix::wait_for(fds, unix::POLLIN)?;
            if is_cut_off {
                self.left = Some(unix::unread(self.pipe.as_raw_fd())?);
            }
        }
        let Some(left) = self.left else {
            return self.pipe.read(buffer);
        };
        let count = (&self.pipe).take(left).read(buffer)?;
        self.left = Some(left - count as u64);
        Ok(count)
    }
}

//! Starts a job's process, and reports what it does from threads of its own.

use crate::unix;
use std::ffi::c_int;
use std::io::{self, PipeReader, Read};
use std::os::fd::AsRawFd;
use std::os::unix::process::ExitStatusExt;
use std::process::{Command, ExitStatus, Stdio};
use std::sync::mpsc::{self, Receiver, Sender};
use std::sync::Arc;
use std::thread::{self, JoinHandle};
use stet_sequencer::{Exit, JobId};

pub enum Event {
    Output(JobId, Vec<u8>),
    Closed(JobId),
    Exited(JobId, Exit),
    Broken(io::Error),
}

/// A job's output. It's only read on request, so no read is under way when the job is paused.
pub struct Pipe(Sender<()>);

impl Pipe {
    pub fn read_once(&self) {
        // If the reader has gone, it has already sent the event that says why.
        let _ = self.0.send(());
    }
}

pub struct Process {
    id: u32,
    waiter: JoinHandle<()>,
}

impl Process {
    /// Does nothing once the process has exited, since its id may then be another's.
    pub fn signal(&self, number: c_int) {
        if !self.waiter.is_finished() {
            unix::send(number, self.id);
        }
    }
}

/// When this pipe is closed, each job's output ends with what its own pipe then holds.
#[derive(Clone)]
pub struct Cutoff(pub Arc<PipeReader>);

struct Output {
    pipe: PipeReader,
    cutoff: Cutoff,
    /// What's left to read after the cutoff. A daemon may go on writing, so it's counted just once.
    left: Option<u64>,
}

impl Read for Output {
    fn read(&mut self, buffer: &mut [u8]) -> io::Result<usize> {
        if self.left.is_none() {
            let fds = [self.pipe.as_raw_fd(), self.cutoff.0.as_raw_fd()];
            if let [_, true] = unix::wait_for(fds, unix::POLLIN)? {
                self.left = Some(unix::unread(self.pipe.as_raw_fd())?);
            }
        }
        let Some(left) = self.left else {
            return self.pipe.read(buffer);
        };
        let count = (&self.pipe).take(left).read(buffer)?;
        self.left = Some(left - count as u64);
        Ok(count)
    }
}

pub fn start(
    job: JobId,
    command: &str,
    read_size: usize,
    cutoff: &Cutoff,
    events: &Sender<Event>,
) -> io::Result<(Process, Pipe)> {
    // One pipe for both streams keeps them in the order that the job wrote them.
    let (reader, writer) = io::pipe()?;
    let mut child = Command::new("sh")
        .args(["-c", command])
        .stdin(Stdio::null())
        .stdout(writer.try_clone()?)
        .stderr(writer)
        .spawn()?;

    let id = child.id();
    let exits = events.clone();
    let waiter = thread::Builder::new().spawn(move || {
        let _ = exits.send(
            child
                .wait()
                .map_or_else(Event::Broken, |status| Event::Exited(job, exit_of(status))),
        );
    })?;

    let reader = Output {
        pipe: reader,
        cutoff: cutoff.clone(),
        left: None,
    };
    let (pipe, requests) = mpsc::channel();
    let reads = events.clone();
    thread::Builder::new()
        .spawn(move || read_on_request(job, reader, read_size, requests, reads))?;
    Ok((Process { id, waiter }, Pipe(pipe)))
}

fn read_on_request(
    job: JobId,
    mut reader: Output,
    size: usize,
    requests: Receiver<()>,
    events: Sender<Event>,
) {
    let mut buffer = vec![0; size];
    for () in requests {
        let event = loop {
            match reader.read(&mut buffer) {
                Ok(0) => break Event::Closed(job),
                Ok(count) => break Event::Output(job, buffer[..count].to_vec()),
                Err(error) if error.kind() == io::ErrorKind::Interrupted => {}
                Err(error) => break Event::Broken(error),
            }
        };
        let is_last = !matches!(event, Event::Output(..));
        if events.send(event).is_err() || is_last {
            return;
        }
    }
}

fn exit_of(status: ExitStatus) -> Exit {
    match status.signal() {
        Some(signal) => Exit::Signal(signal),
        None => Exit::Code(
            status
                .code()
                .expect("a process that no signal ended has a code"),
        ),
    }
}

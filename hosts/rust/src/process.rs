//! Starts a job's process, and reports what it does from threads of its own.

use crate::cutoff::{self, UntilCutoff};
use crate::unix;
use std::ffi::c_int;
use std::io::{self, Read};
use std::os::unix::process::ExitStatusExt;
use std::process::{Command, ExitStatus, Stdio};
use std::sync::mpsc::{self, Receiver, Sender};
use std::thread::{self, JoinHandle};
use stet_sequencer::{Exit, JobId};

pub enum Event {
    Output(JobId, Vec<u8>),
    Closed(JobId),
    Exited(JobId, Exit),
    Broken(io::Error),
}

/// Asks a thread to read a job's output. It only reads on request, so no read is under way when the
/// job is paused.
pub struct Reader(Sender<()>);

impl Reader {
    pub fn read_once(&self) {
        // If the thread has gone, it has already sent the event that says why.
        let _ = self.0.send(());
    }
}

pub struct Process {
    id: u32,
    waiter: JoinHandle<()>,
}

impl Process {
    /// Does nothing once the process has exited, since its id may then be another's.
    pub fn signal(&self, number: c_int) {
        if !self.waiter.is_finished() {
            unix::send(number, self.id);
        }
    }
}

pub fn start(
    job: JobId,
    command: &str,
    read_size: usize,
    watch: &cutoff::Watch,
    events: &Sender<Event>,
) -> io::Result<(Process, Reader)> {
    // One pipe for both streams keeps them in the order that the job wrote them.
    let (pipe, writer) = io::pipe()?;
    let mut child = Command::new("sh")
        .args(["-c", command])
        .stdin(Stdio::null())
        .stdout(writer.try_clone()?)
        .stderr(writer)
        .spawn()?;

    let id = child.id();
    let exits = events.clone();
    let waiter = thread::Builder::new().spawn(move || {
        let _ = exits.send(
            child
                .wait()
                .map_or_else(Event::Broken, |status| Event::Exited(job, exit_of(status))),
        );
    })?;

    let output = UntilCutoff::new(pipe, watch);
    let (requester, requests) = mpsc::channel();
    let reads = events.clone();
    thread::Builder::new()
        .spawn(move || read_on_request(job, output, read_size, requests, reads))?;
    Ok((Process { id, waiter }, Reader(requester)))
}

fn read_on_request(
    job: JobId,
    mut output: UntilCutoff,
    size: usize,
    requests: Receiver<()>,
    events: Sender<Event>,
) {
    let mut buffer = vec![0; size];
    for () in requests {
        let event = loop {
            match output.read(&mut buffer) {
                Ok(0) => break Event::Closed(job),
                Ok(count) => break Event::Output(job, buffer[..count].to_vec()),
                Err(error) if error.kind() == io::ErrorKind::Interrupted => {}
                Err(error) => break Event::Broken(error),
            }
        };
        let is_last = !matches!(event, Event::Output(..));
        if events.send(event).is_err() || is_last {
            return;
        }
    }
}

fn exit_of(status: ExitStatus) -> Exit {
    match status.signal() {
        Some(signal) => Exit::Signal(signal),
        None => Exit::Code(
            status
                .code()
                .expect("a process that no signal ended has a code"),
        ),
    }
}

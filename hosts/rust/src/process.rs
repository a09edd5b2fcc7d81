//! Starts a job's process, and reports what it does from threads of its own.

use std::io::{self, PipeReader, Read};
use std::os::unix::process::ExitStatusExt;
use std::process::{Command, ExitStatus, Stdio};
use std::sync::mpsc::{self, Receiver, Sender};
use std::thread;
use stet_sequencer::{Exit, JobId};

pub enum Event {
    Output(JobId, Vec<u8>),
    Closed(JobId),
    Exited(JobId, Exit),
    Broken(io::Error),
}

/// A job's output. It's only read on request, so no read is under way when the job is paused.
pub struct Pipe(Sender<()>);

impl Pipe {
    pub fn read_once(&self) {
        // If the reader has gone, it has already sent the event that says why.
        let _ = self.0.send(());
    }
}

pub fn start(
    job: JobId,
    command: &str,
    read_size: usize,
    events: &Sender<Event>,
) -> io::Result<Pipe> {
    // One pipe for both streams keeps them in the order that the job wrote them.
    let (reader, writer) = io::pipe()?;
    let mut child = Command::new("sh")
        .args(["-c", command])
        .stdin(Stdio::null())
        .stdout(writer.try_clone()?)
        .stderr(writer)
        .spawn()?;

    let exits = events.clone();
    thread::Builder::new().spawn(move || {
        exits.send(
            child
                .wait()
                .map_or_else(Event::Broken, |status| Event::Exited(job, exit_of(status))),
        )
    })?;

    let (pipe, requests) = mpsc::channel();
    let reads = events.clone();
    thread::Builder::new()
        .spawn(move || read_on_request(job, reader, read_size, requests, reads))?;
    Ok(Pipe(pipe))
}

fn read_on_request(
    job: JobId,
    mut reader: PipeReader,
    size: usize,
    requests: Receiver<()>,
    events: Sender<Event>,
) {
    let mut buffer = vec![0; size];
    for () in requests {
        let event = loop {
            match reader.read(&mut buffer) {
                Ok(0) => break Event::Closed(job),
                Ok(count) => break Event::Output(job, buffer[..count].to_vec()),
                Err(error) if error.kind() == io::ErrorKind::Interrupted => {}
                Err(error) => break Event::Broken(error),
            }
        };
        let is_last = !matches!(event, Event::Output(..));
        if events.send(event).is_err() || is_last {
            return;
        }
    }
}

fn exit_of(status: ExitStatus) -> Exit {
    match status.signal() {
        Some(signal) => Exit::Signal(signal),
        None => Exit::Code(
            status
                .code()
                .expect("a process that no signal ended has a code"),
        ),
    }
}

//! Runs shell commands all at once, and prints their output as one readable stream.

mod cutoff;
mod interrupt;
mod process;
mod unix;

use interrupt::Interrupt;
use process::{Event, Reader};
use std::collections::HashMap;
use std::error::Error;
use std::io::{self, Write};
use std::process::ExitCode;
use std::sync::mpsc::{self, Receiver, RecvTimeoutError};
use std::time::{Duration, Instant};
use stet_sequencer::{Buffering, Exit, JobId, Pacing, Sequencer, Update};
use unix::Blocking;

const BUFFERING: Buffering = Buffering {
    capacity: 256 << 10,
    read_size: 16 << 10,
};

const PACING: Pacing = Pacing {
    patience: 2_000,
    grace: 1_000,
    backlog: 16 << 20,
};

fn main() -> ExitCode {
    let args: Result<Vec<String>, _> = std::env::args_os()
        .skip(1)
        .map(|a| a.into_string())
        .collect();
    let Some(args) = args
        .ok()
        .filter(|args| !args.is_empty() && args.len() % 2 == 0)
    else {
        return give_up("usage: together NAME COMMAND [NAME COMMAND]...");
    };

    let code = run(&args).unwrap_or_else(|error| give_up(&format!("together: {error}")));
    if let Some(signal) = interrupt::caught() {
        unix::end_by(signal);
    }
    code
}

fn give_up(message: &str) -> ExitCode {
    // Standard error may be the pipe that just broke, and then the exit code has to do.
    let _ = writeln!(Blocking(io::stderr()), "{message}");
    ExitCode::from(2)
}

fn run(args: &[String]) -> Result<ExitCode, Box<dyn Error>> {
    // If this were left ignored, the system would throw away the jobs' exit statuses.
    unix::restore_default(unix::SIGCHLD);
    let (trigger, watch) = cutoff::new()?;
    let interrupt = Interrupt::catch()?;

    let mut sequencer = Sequencer::with_pacing(&BUFFERING, &PACING)?;
    let (sender, events) = mpsc::channel();
    let (mut processes, mut readers) = (Vec::new(), HashMap::new());
    for pair in args.chunks(2) {
        let job = sequencer.add_job(&pair[0])?;
        let (process, reader) = process::start(job, &pair[1], BUFFERING.read_size, &watch, &sender)
            .map_err(|error| format!("can't start {}: {error}", pair[0]))?;
        reader.read_once();
        readers.insert(job, reader);
        processes.push(process);
    }

    let stopper = interrupt.pass_on(processes, trigger)?;
    let result = show(sequencer, &readers, &events);

    // Ctrl-C may have ended whatever reads our output too, and the jobs still have to be stopped.
    if result.is_err() && interrupt::caught().is_some() {
        let _ = stopper.join();
    }
    result
}

/// Prints the jobs' output until they have all ended.
fn show(
    mut sequencer: Sequencer,
    readers: &HashMap<JobId, Reader>,
    events: &Receiver<Event>,
) -> Result<ExitCode, Box<dyn Error>> {
    let mut out = Blocking(io::stdout().lock());
    let mut obey = |update: Update| {
        if let Some(job) = update.resume_reading {
            readers[&job].read_once();
        }
        out.write_all(&update.text)?;
        out.flush()
    };

    let mut code = ExitCode::SUCCESS;
    let start = Instant::now();
    while !sequencer.is_done()? {
        let deadline = sequencer.deadline()?.map(Duration::from_millis);
        let event = next_event(events, deadline.map(|time| start + time))?;

        // The time comes first, or the event would seem to have happened before the wait for it.
        obey(sequencer.tell_time(start.elapsed().as_millis().try_into()?)?)?;
        let update = match event {
            None => continue,
            Some(Event::Output(job, bytes)) => {
                let update = sequencer.push(job, &bytes)?;
                if update.stop_reading != Some(job) {
                    readers[&job].read_once();
                }
                update
            }
            Some(Event::Closed(job)) => sequencer.close_output(job)?,
            Some(Event::Exited(job, exit)) => {
                if exit != Exit::Code(0) {
                    code = ExitCode::FAILURE;
                }
                sequencer.report_exit(job, &exit)?
            }
            Some(Event::Broken(error)) => return Err(error.into()),
        };
        obey(update)?;
    }
    Ok(code)
}

/// Returns none if the deadline comes first.
fn next_event(
    events: &Receiver<Event>,
    deadline: Option<Instant>,
) -> Result<Option<Event>, RecvTimeoutError> {
    let Some(deadline) = deadline else {
        return Ok(Some(events.recv()?));
    };
    match events.recv_timeout(deadline.saturating_duration_since(Instant::now())) {
        Err(RecvTimeoutError::Timeout) => Ok(None),
        other => other.map(Some),
    }
}

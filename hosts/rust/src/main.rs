//! Runs shell commands all at once, and prints their output as one readable stream.

mod process;

use process::Event;
use std::collections::{HashMap, HashSet};
use std::error::Error;
use std::io::{self, Write};
use std::process::ExitCode;
use std::sync::mpsc::{self, Receiver, RecvTimeoutError};
use std::time::{Duration, Instant};
use stet_sequencer::{Buffering, Exit, Sequencer};

const BUFFERING: Buffering = Buffering {
    capacity: 256 << 10,
    read_size: 16 << 10,
};

/// How long the live job may stay quiet, or keep another job paused, before it loses the floor.
const PATIENCE: Duration = Duration::from_secs(2);

fn main() -> ExitCode {
    let args: Result<Vec<String>, _> = std::env::args_os()
        .skip(1)
        .map(|a| a.into_string())
        .collect();
    let Some(args) = args
        .ok()
        .filter(|args| !args.is_empty() && args.len() % 2 == 0)
    else {
        return give_up("usage: together NAME COMMAND [NAME COMMAND]...");
    };

    run(&args).unwrap_or_else(|error| give_up(&format!("together: {error}")))
}

fn give_up(message: &str) -> ExitCode {
    // Standard error may be the pipe that just broke, and then the exit code has to do.
    let _ = writeln!(io::stderr(), "{message}");
    ExitCode::from(2)
}

fn run(args: &[String]) -> Result<ExitCode, Box<dyn Error>> {
    let mut sequencer = Sequencer::new(&BUFFERING)?;
    let (sender, events) = mpsc::channel();
    let mut pipes = HashMap::new();
    for pair in args.chunks(2) {
        let job = sequencer.add_job(&pair[0])?;
        let pipe = process::start(job, &pair[1], BUFFERING.read_size, &sender)
            .map_err(|error| format!("can't start {}: {error}", pair[0]))?;
        pipe.read_once();
        pipes.insert(job, pipe);
    }

    let mut out = io::stdout().lock();
    let mut code = ExitCode::SUCCESS;
    let mut paused = HashSet::new();
    let mut deadline = Instant::now() + PATIENCE;
    while !sequencer.is_done()? {
        let live = sequencer.live_job()?;
        let event = next_event(&events, deadline)?;
        let is_late = event.is_none();
        let update = match event {
            None => sequencer.pass_floor()?,
            Some(Event::Output(job, bytes)) => {
                let update = sequencer.push(job, &bytes)?;
                if update.stop_reading == Some(job) {
                    paused.insert(job);
                } else {
                    pipes[&job].read_once();
                }
                update
            }
            Some(Event::Closed(job)) => sequencer.close_output(job)?,
            Some(Event::Exited(job, exit)) => {
                if exit != Exit::Code(0) {
                    code = ExitCode::FAILURE;
                }
                sequencer.report_exit(job, &exit)?
            }
            Some(Event::Broken(error)) => return Err(error.into()),
        };

        if let Some(job) = update.resume_reading {
            paused.remove(&job);
            pipes[&job].read_once();
        }
        out.write_all(&update.text)?;
        out.flush()?;

        // Talking earns no more time while a job is paused, since the talker may be waiting for it.
        let earned_time = !update.text.is_empty() && paused.is_empty();
        if is_late || earned_time || sequencer.live_job()? != live {
            deadline = Instant::now() + PATIENCE;
        }
    }
    Ok(code)
}

/// Returns none once the deadline has passed, even if events keep coming.
fn next_event(
    events: &Receiver<Event>,
    deadline: Instant,
) -> Result<Option<Event>, RecvTimeoutError> {
    let Some(left) = deadline.checked_duration_since(Instant::now()) else {
        return Ok(None);
    };
    match events.recv_timeout(left) {
        Err(RecvTimeoutError::Timeout) => Ok(None),
        other => other.map(Some),
    }
}

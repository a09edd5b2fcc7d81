//! Starts `together` under a time limit, which turns a hang into a failed test.

use std::fs;
use std::os::unix::process::CommandExt;
use std::path::{Path, PathBuf};
use std::process::{Child, Command, Output, Stdio};
use std::sync::mpsc::{self, Sender};
use std::thread::{self, JoinHandle};
use std::time::Duration;

const TIME_LIMIT: Duration = Duration::from_secs(60);

/// Returns a command for these jobs. Every signal is at its default, whatever the test inherited.
pub fn command(jobs: &[(&str, &str)]) -> Command {
    inheriting("--default-signal", jobs)
}

/// Returns a command for these jobs with an option of `env`, such as to ignore a signal.
pub fn inheriting(option: &str, jobs: &[(&str, &str)]) -> Command {
    let mut command = Command::new("env");
    command
        .args([option, env!("CARGO_BIN_EXE_together")])
        .args(jobs.iter().flat_map(|&(name, job)| [name, job]))
        .stdout(Stdio::piped())
        .stderr(Stdio::piped());
    command
}

pub fn empty_folder(name: &str) -> PathBuf {
    let folder = Path::new(env!("CARGO_TARGET_TMPDIR")).join(name);
    if folder.exists() {
        fs::remove_dir_all(&folder).unwrap();
    }
    fs::create_dir_all(&folder).unwrap();
    folder
}

pub struct Run {
    pub child: Child,
    finished: Sender<()>,
    /// Returns true if the run finished in time.
    watchdog: JoinHandle<bool>,
}

/// At the time limit, or if the test fails first, this kills the program and its jobs. It doesn't
/// use `timeout`, which would stand between a test's signals and the program.
pub fn start(mut command: Command) -> Run {
    let child = command.process_group(0).spawn().unwrap();
    let group = child.id();
    let (finished, finishes) = mpsc::channel();
    let watchdog = thread::spawn(move || {
        let is_in_time = finishes.recv_timeout(TIME_LIMIT).is_ok();
        if !is_in_time {
            kill(&format!("-KILL -{group}"));
        }
        is_in_time
    });
    Run {
        child,
        finished,
        watchdog,
    }
}

impl Run {
    /// Waits for the program to end, and returns what's still unread of its output.
    pub fn finish(self) -> Output {
        let output = self.child.wait_with_output().unwrap();
        let _ = self.finished.send(());
        assert!(self.watchdog.join().unwrap(), "it ran for {TIME_LIMIT:?}");
        output
    }
}

/// Sends a signal to `together` alone.
pub fn send(signal: i32, id: u32) {
    assert!(kill(&format!("-{signal} {id}")));
}

fn kill(args: &str) -> bool {
    let mut shell = Command::new("sh");
    shell.args(["-c", &format!("kill {args}")]);
    shell.status().unwrap().success()
}

//! Runs the caller on real processes.

mod launch;

use launch::{command, empty_folder, inheriting, send, start};
use std::collections::HashMap;
use std::io::{self, BufRead, BufReader, Read, Write};
use std::os::{fd::OwnedFd, unix::net::UnixStream, unix::process::ExitStatusExt};
use std::process::{Command, Stdio};
use std::time::{Duration, Instant};
use std::{fs, net::Shutdown, thread};

/// Runs the jobs in an empty folder, and returns the exit code and the output.
fn together(folder: &str, jobs: &[(&str, &str)]) -> (i32, String) {
    let mut command = command(jobs);
    command.current_dir(empty_folder(folder));
    let output = start(command).finish();
    (
        output.status.code().unwrap(),
        String::from_utf8(output.stdout).unwrap(),
    )
}

/// Sorts the stream back into each job's lines.
fn lines_by_job(stream: &str) -> HashMap<&str, Vec<&str>> {
    let mut lines: HashMap<&str, Vec<&str>> = HashMap::new();
    let mut current = None;
    for line in stream.lines() {
        if let Some(label) = line.strip_prefix("==> ") {
            current = Some(label.trim_end_matches(" (continued)"));
        } else if line.starts_with("<== ") || line.starts_with("<-- ") {
            current = None;
        } else {
            lines
                .entry(current.expect("text follows a label"))
                .or_default()
                .push(line);
        }
    }
    lines
}

/// Leaves out line breaks, which a switch may add.
fn text_by_job(stream: &str) -> HashMap<&str, String> {
    lines_by_job(stream)
        .into_iter()
        .map(|(name, lines)| (name, lines.concat()))
        .collect()
}

fn numbers(prefix: &str, last: u32) -> String {
    (1..=last).map(|n| format!("{prefix}{n}")).collect()
}

#[test]
fn both_streams_and_the_exit_status_are_shown() {
    let (code, stream) = together(
        "streams",
        &[("a", "printf 'one\\ntwo' >&2; printf ' three'; exit 3")],
    );
    assert_eq!(
        (code, &*stream),
        (1, "==> a\none\ntwo three\n<== a: failed with exit code 3\n")
    );
}

#[test]
fn a_signal_is_a_failure() {
    assert_eq!(
        together("signal", &[("a", "kill -9 $$")]),
        (1, "<== a: killed by signal 9\n".into())
    );
}

#[test]
fn twelve_jobs_that_overfill_their_buffers_lose_nothing() {
    let jobs: Vec<_> = ('a'..='l')
        .map(|name| (name.to_string(), format!("seq 200000 | sed s/^/{name}/")))
        .collect();
    let jobs: Vec<_> = jobs
        .iter()
        .map(|(name, command)| (name.as_str(), command.as_str()))
        .collect();
    let (code, stream) = together("twelve", &jobs);
    assert_eq!(code, 0);

    let texts = text_by_job(&stream);
    for (name, _) in jobs {
        assert!(
            texts[name] == numbers(name, 200_000),
            "the text of {name} differs"
        );
        assert_eq!(stream.matches(&format!("<== {name}: ok\n")).count(), 1);
    }
}

#[test]
fn a_live_job_that_waits_for_a_paused_one_does_not_hang() {
    let waiter = "echo waiting; touch started; until [ -e done ]; do printf .; sleep 0.1; done";
    let worker = "until [ -e started ]; do sleep 0.1; done; seq 200000; touch done";
    let (code, stream) = together("lock", &[("waiter", waiter), ("worker", worker)]);
    assert_eq!(code, 0);
    assert!(text_by_job(&stream)["worker"] == numbers("", 200_000));
}

#[test]
fn two_failed_jobs_that_wait_for_a_paused_one_do_not_hang() {
    let waiter = "(until [ -e done ]; do echo waiting for the lock; sleep 0.1; done) & \
        touch started; exit 1";
    let holder = "until [ -e started ]; do sleep 0.1; done; sleep 0.3; seq 200000; touch done";
    let (code, stream) = together(
        "lingering",
        &[("a", waiter), ("b", waiter), ("holder", holder)],
    );
    assert_eq!(code, 1);
    assert!(text_by_job(&stream)["holder"] == numbers("", 200_000));
}

#[test]
fn one_silent_failure_does_not_hang_the_build() {
    let waiter = r#"sleep 1.5; until [ -e done ]; do seq 60000 | tr "\n" "\r"; sleep .1; done"#;
    let success = "sleep 4; (seq 200000; touch done) & exit 0";
    let failure = "(sleep 3; echo why; until [ -e done ]; do sleep .1; done) & exit 1";
    let began = Instant::now();
    let (code, stream) = together(
        "silent_failure",
        &[("a", waiter), ("b", waiter), ("p", success), ("f", failure)],
    );
    assert_eq!(code, 1);
    assert!(began.elapsed() < Duration::from_secs(30));

    let texts = text_by_job(&stream);
    assert_eq!(texts["f"], "why");
    assert!(texts["p"] == numbers("", 200_000));
}

/// Returns each line of the output, and the whole seconds that had gone by when it came.
fn timed_lines(jobs: &[(&str, &str)]) -> Vec<(String, u64)> {
    let began = Instant::now();
    let mut run = start(command(jobs));
    let lines = BufReader::new(run.child.stdout.take().unwrap()).lines();
    let lines = lines
        .map(|line| (line.unwrap(), began.elapsed().as_secs()))
        .collect();
    assert_eq!(run.finish().status.code(), Some(1));
    lines
}

const NOTICE: &str = "<-- build: failed with exit code 1, output still open";
const STATUS: &str = "<== build: failed with exit code 1";

#[test]
fn a_failure_is_shown_while_its_daemon_lives() {
    let lines = timed_lines(&[("build", "sleep 6 & exit 1")]);
    assert!(
        matches!(&lines[..], [(first, 1..=3), (last, 6..)] if first == NOTICE && last == STATUS),
        "{lines:?}"
    );
}

#[test]
fn a_failure_with_a_daemon_is_shown_before_a_later_success() {
    let lines = timed_lines(&[("build", "sleep 6 & exit 1"), ("ok", "sleep .7; echo fine")]);
    let lines: Vec<_> = lines.iter().map(|(line, _)| line).collect();
    assert_eq!(lines, [NOTICE, "==> ok", "fine", "<== ok: ok", STATUS]);
}

/// Returns how long the jobs take when nothing holds up their output.
fn time_needed(jobs: &[(&str, &str)]) -> Duration {
    let began = Instant::now();
    thread::scope(|scope| {
        for &(_, command) in jobs {
            scope.spawn(move || {
                let mut shell = Command::new("sh");
                shell.args(["-c", command]).stdout(Stdio::null());
                assert!(shell.status().unwrap().success());
            });
        }
    });
    began.elapsed()
}

#[test]
fn a_chatty_job_does_not_hold_up_eleven_others() {
    let talker = "for i in $(seq 30); do echo step $i; sleep 0.1; done";
    let worker = "for i in $(seq 10); do seq 30000; sleep 0.3; done";
    let workers = ["a", "b", "c", "d", "e", "f", "g", "h", "i", "j", "k"];
    let mut jobs = vec![("talker", talker)];
    jobs.extend(workers.map(|name| (name, worker)));

    // The same jobs run beside these, so a busy machine slows both. An idle one needs 3 seconds.
    let ((code, stream), taken, needed) = thread::scope(|scope| {
        let needed = scope.spawn(|| time_needed(&jobs));
        let began = Instant::now();
        let result = together("chatty", &jobs);
        (result, began.elapsed(), needed.join().unwrap())
    });
    assert_eq!(code, 0);
    assert!(taken < needed * 8 / 5, "{taken:?} against {needed:?}");

    let lines = lines_by_job(&stream);
    let steps: Vec<_> = (1..=30).map(|n| format!("step {n}")).collect();
    assert_eq!(lines["talker"], steps);
    let counts: Vec<_> = (0..300_000).map(|n| (n % 30_000 + 1).to_string()).collect();
    for name in workers {
        assert!(lines[name] == counts, "the lines of {name} differ");
    }
}

#[test]
fn a_slow_line_is_not_cut_for_a_job_that_can_wait() {
    let test = "printf 'test slow ... '; sleep 3; echo ok";
    let (code, stream) = together(
        "slow_line",
        &[("test", test), ("cc", "sleep 0.3; echo compiling")],
    );
    assert_eq!(code, 0);
    assert_eq!(
        stream,
        "==> test\ntest slow ... ok\n<== test: ok\n==> cc\ncompiling\n<== cc: ok\n"
    );
}

#[test]
fn no_jobs_is_a_usage_error() {
    assert_eq!(together("usage", &[]), (2, String::new()));
}

#[test]
fn a_name_without_a_command_is_a_usage_error_and_starts_no_job() {
    let folder = empty_folder("odd_arguments");
    let mut command = command(&[("a", "touch made")]);
    command.arg("b").current_dir(&folder);
    let output = start(command).finish();
    assert_eq!((output.status.code(), &*output.stdout), (Some(2), &b""[..]));
    assert_eq!(
        String::from_utf8(output.stderr).unwrap(),
        "usage: together NAME COMMAND [NAME COMMAND]...\n"
    );
    assert_eq!(fs::read_dir(folder).unwrap().count(), 0);
}

#[test]
fn a_job_does_not_get_the_standard_input() {
    let (input, mut writer) = io::pipe().unwrap();
    writer.write_all(b"secret\n").unwrap();
    drop(writer);
    let mut command = command(&[("a", "cat; echo end")]);
    command.stdin(input);
    let output = start(command).finish();
    assert_eq!(
        (output.status.code(), &*output.stdout),
        (Some(0), &b"==> a\nend\n<== a: ok\n"[..])
    );
}

#[test]
fn a_closed_pipe_exits_with_2_even_if_the_error_cannot_be_printed() {
    for jobs in [&[("a", "echo hi")][..], &[]] {
        // A socket that's shut down refuses writes even while another test's child has a copy.
        let (closed, _peer) = UnixStream::pair().unwrap();
        closed.shutdown(Shutdown::Write).unwrap();
        let closed = OwnedFd::from(closed);
        let mut command = command(jobs);
        command.stdout(closed.try_clone().unwrap()).stderr(closed);
        assert_eq!(start(command).finish().status.code(), Some(2));
    }
}

#[test]
fn an_ignored_sigchld_changes_nothing() {
    let jobs = [("a", "echo one"), ("b", "sleep .3; echo two; exit 3")];
    let output = start(inheriting("--ignore-signal=CHLD", &jobs)).finish();
    assert_eq!(
        String::from_utf8(output.stdout).unwrap(),
        "==> a\none\n<== a: ok\n==> b\ntwo\n<== b: failed with exit code 3\n"
    );
    assert_eq!(output.status.code(), Some(1));
}

#[test]
fn a_non_blocking_output_waits_for_a_slow_reader_without_spinning() {
    let (mut reader, writer) = UnixStream::pair().unwrap();
    writer.set_nonblocking(true).unwrap();

    // `times` prints the processor time of the shell, and then of its children.
    let timed = command(&[("a", "seq 100000")]);
    let mut shell = Command::new("sh");
    shell
        .args(["-c", r#""$0" "$@" && times >&2"#])
        .arg(timed.get_program())
        .args(timed.get_args())
        .stdout(OwnedFd::from(writer))
        .stderr(Stdio::piped());
    let run = start(shell);
    thread::sleep(Duration::from_secs(2));
    let mut stream = String::new();
    reader.read_to_string(&mut stream).unwrap();
    let output = run.finish();
    let times = String::from_utf8(output.stderr).unwrap();
    assert_eq!(output.status.code(), Some(0), "{times}");

    let lines: String = (1..=100_000).map(|n| format!("{n}\n")).collect();
    assert!(stream == format!("==> a\n{lines}<== a: ok\n"));
    let seconds = times
        .split_whitespace()
        .map(|time| time[2..time.len() - 1].parse::<f64>().unwrap());
    assert!(seconds.sum::<f64>() < 0.5, "{times}");
}

/// Returns the exit code and all that's printed, to an output that starts full and is read late.
fn run_behind_slow_reader(mut command: Command, is_blocking: bool) -> (Option<i32>, String) {
    let (mut reader, mut writer) = UnixStream::pair().unwrap();
    writer.set_nonblocking(true).unwrap();
    while writer.write(&[0; 4096]).is_ok() {}
    writer.set_nonblocking(!is_blocking).unwrap();
    let writer = OwnedFd::from(writer);
    command.stdout(writer.try_clone().unwrap()).stderr(writer);
    let run = start(command);

    thread::sleep(Duration::from_millis(100));
    let mut text = String::new();
    reader.read_to_string(&mut text).unwrap();
    (run.finish().status.code(), text.replace('\0', ""))
}

#[test]
fn what_it_prints_does_not_depend_on_what_it_inherits() {
    for jobs in [
        &[("a", "seq 100000")][..],
        &[("a", "exec >&- 2>&-; exit 3")],
        &[],
    ] {
        let run =
            |option, is_blocking| run_behind_slow_reader(inheriting(option, jobs), is_blocking);
        let usual = run("--default-signal", true);

        // Each option applies to every signal.
        for option in ["--default-signal", "--ignore-signal", "--block-signal"] {
            for is_blocking in [true, false] {
                assert!(
                    run(option, is_blocking) == usual,
                    "{jobs:?} with {option}, blocking: {is_blocking}"
                );
            }
        }
    }
}

const SIGINT: i32 = 2;
const SIGTERM: i32 = 15;

/// Sends a signal after two seconds, and returns the output. It has to end by that within three more.
fn interrupted(signal: i32, jobs: &[(&str, &str)]) -> String {
    let run = start(command(jobs));
    let id = run.child.id();
    let reader = thread::spawn(|| run.finish());
    thread::sleep(Duration::from_secs(2));
    send(signal, id);
    let sent = Instant::now();
    let output = reader.join().unwrap();
    assert!(sent.elapsed() < Duration::from_secs(3));
    assert_eq!(output.status.signal(), Some(signal));
    String::from_utf8(output.stdout).unwrap()
}

fn status_lines(stream: &str) -> Vec<&str> {
    let mut lines: Vec<_> = stream
        .lines()
        .filter(|line| line.starts_with("<== "))
        .collect();
    lines.sort();
    lines
}

const SLOW_TEST: &str = r#"printf "\033[31mtest slow ... "; exec sleep 9"#;
const SLOW_TEST_SHOWN: &str = "==> a\n\x1b[31mtest slow ... \x1b[0m\n\x1b[K";

#[test]
fn sigterm_shows_the_waiting_text_and_kills_a_stubborn_job() {
    let stream = interrupted(
        SIGTERM,
        &[
            ("a", SLOW_TEST),
            ("b", "sleep .2; echo warning; sleep 9 & wait"),
            (
                "c",
                r#"sleep .2; trap "" INT TERM; echo stubborn; exec sleep 9"#,
            ),
        ],
    );
    let rest = stream.strip_prefix(SLOW_TEST_SHOWN).expect(&stream);
    assert!(rest.ends_with('\n') && !rest.contains('\x1b'));
    assert_eq!(
        lines_by_job(rest),
        [("b", vec!["warning"]), ("c", vec!["stubborn"])].into()
    );
    assert_eq!(
        status_lines(rest),
        [
            "<== a: killed by signal 15",
            "<== b: killed by signal 15",
            "<== c: killed by signal 9"
        ]
    );
}

#[test]
fn sigint_is_passed_on_too() {
    assert_eq!(
        interrupted(SIGINT, &[("a", SLOW_TEST)]),
        format!("{SLOW_TEST_SHOWN}<== a: killed by signal 2\n")
    );
}

#[test]
fn an_interrupt_loses_nothing_whatever_each_job_is_doing() {
    for signal in [SIGINT, SIGTERM] {
        let killed = format!("killed by signal {signal}");
        let (mut jobs, mut expected) = (Vec::new(), Vec::new());

        // The second fills a buffer and part of a pipe. It has no line feed, so the pauses are long.
        for size in [3, 270_000] {
            for (then, last_words, outcome) in [
                ("exec sleep 9", "", &*killed),
                ("exec sleep 9 >&- 2>&-", "", &killed),
                ("trap '' INT TERM; exec sleep 9", "", "killed by signal 9"),
                (
                    "trap 'sleep .2; printf bye; exit 4' INT TERM; sleep 9 & wait",
                    "bye",
                    "failed with exit code 4",
                ),
                ("sleep 9 & exit 0", "", "ok"),
                ("sleep 9 & exit 1", "", "failed with exit code 1"),
                ("exit 0", "", "ok"),
            ] {
                let name = format!("{:02}", jobs.len());
                expected.push((
                    ".".repeat(size) + last_words,
                    format!("<== {name}: {outcome}"),
                ));
                jobs.push((name, format!("printf %{size}s | tr ' ' .; {then}")));
            }
        }

        let jobs: Vec<_> = jobs.iter().map(|(name, job)| (&**name, &**job)).collect();
        let stream = interrupted(signal, &jobs);
        let (texts, statuses): (Vec<_>, Vec<_>) = expected.into_iter().unzip();
        assert_eq!(status_lines(&stream), statuses);
        let shown = text_by_job(&stream);
        for ((name, job), text) in jobs.into_iter().zip(texts) {
            assert!(shown[name] == text, "the text of `{job}` differs");
        }
    }
}

#[test]
fn an_interrupt_does_not_wait_for_a_daemon_that_never_stops_writing() {
    let daemon = "(sleep 2.7; exec timeout 9 yes abcdefghijklmnopqrstuvwxyz) & exit 0";
    let stream = interrupted(SIGTERM, &[("a", daemon)]);
    assert!(stream.ends_with("\n<== a: ok\n"));
}

#[test]
fn an_interrupt_reaches_the_jobs_even_if_the_output_is_stuck_or_closed() {
    for is_closed in [false, true] {
        let late = empty_folder("stuck").join("late");
        let stubborn = format!("trap '' TERM; sleep 3; touch '{}'", late.display());
        let mut run = start(command(&[("a", "exec yes"), ("b", &stubborn)]));
        thread::sleep(Duration::from_millis(500));

        // A second signal, as from an impatient user, changes nothing.
        send(SIGTERM, run.child.id());
        thread::sleep(Duration::from_millis(200));
        send(SIGINT, run.child.id());
        if is_closed {
            run.child.stdout = None;
        }
        thread::sleep(Duration::from_secs(3));
        assert!(!late.exists());

        let output = run.finish();
        assert_eq!(output.status.signal(), Some(SIGTERM));
        if !is_closed {
            assert_eq!(
                status_lines(&String::from_utf8(output.stdout).unwrap()),
                ["<== a: killed by signal 15", "<== b: killed by signal 9"]
            );
        }
    }
}

#[test]
fn a_signal_that_was_ignored_stays_ignored() {
    let jobs = [("a", "kill -INT $PPID; sleep 1.5")];
    let output = start(inheriting("--ignore-signal=INT", &jobs)).finish();
    assert_eq!(
        (output.status.code(), &*output.stdout),
        (Some(0), &b"<== a: ok\n"[..])
    );
}

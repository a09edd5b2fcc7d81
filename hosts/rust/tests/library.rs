//! Calls the crate directly: its errors as Rust sees them, and loads of a real size.

use std::cmp::Reverse;
use std::time::{Duration, Instant};
use stet_sequencer::{stet, Buffering, Exit, JobId, Pacing, Refusal, Sequencer};

fn sequencer(capacity: usize, read_size: usize) -> Sequencer {
    Sequencer::new(&Buffering {
        capacity,
        read_size,
    })
    .unwrap()
}

fn end(jobs: &mut Sequencer, job: JobId, code: i32) -> Vec<u8> {
    let mut text = jobs.close_output(job).unwrap().text;
    text.extend(jobs.report_exit(job, &Exit::Code(code)).unwrap().text);
    text
}

#[test]
fn a_buffer_that_could_never_take_a_read_is_rejected() {
    for (capacity, read_size) in [(0, 0), (8, 0), (8, 9), (usize::MAX, 1)] {
        assert!(Sequencer::new(&Buffering {
            capacity,
            read_size
        })
        .is_err());
    }
}

#[test]
fn a_refusal_leaves_the_sequencer_usable() {
    let mut jobs = sequencer(4, 4);
    let job = jobs.add_job("a").unwrap();
    assert!(matches!(
        jobs.push(job, b"12345"),
        Err(stet::Error::Failed(Refusal::NoRoom(4)))
    ));
    assert_eq!(jobs.push(job, b"1234").unwrap().text, b"==> a\n1234");
    assert_eq!(end(&mut jobs, job, 0), b"\n<== a: ok\n");
    assert!(matches!(
        jobs.push(job, b"5"),
        Err(stet::Error::Failed(Refusal::UnknownJob))
    ));
}

#[test]
fn a_hundred_megabytes_of_colored_text_pass_unchanged() {
    let line = "\x1b[1m\x1b[38;5;9merror[E0308]\x1b[0m\x1b[1m: expected `u8`, found `&str` → src/é.rs\x1b[0m\n";
    let input = line.repeat(100_000_000 / line.len());
    let mut jobs = sequencer(1 << 16, 1 << 16);
    let job = jobs.add_job("a").unwrap();
    let mut stream = Vec::new();
    for chunk in input.as_bytes().chunks(1 << 16) {
        stream.extend(jobs.push(job, chunk).unwrap().text);
    }
    assert!(stream.strip_prefix(b"==> a\n") == Some(input.as_bytes()));
}

#[test]
fn ten_thousand_jobs_can_wait_behind_one() {
    let mut jobs = sequencer(1 << 16, 1 << 12);
    let slow = jobs.add_job("slow").unwrap();
    jobs.push(slow, b"working\n").unwrap();
    for n in 0..10_000 {
        let job = jobs.add_job(&n.to_string()).unwrap();
        jobs.push(job, b"hello\n").unwrap();
        assert!(end(&mut jobs, job, (n == 9_999).into()).is_empty());
    }

    let mut expected =
        "<== slow: ok\n==> 9999\nhello\n<== 9999: failed with exit code 1\n".to_string();
    expected.extend((0..9_999).map(|n| format!("==> {n}\nhello\n<== {n}: ok\n")));
    assert!(end(&mut jobs, slow, 0) == expected.as_bytes());
    assert!(jobs.is_done().unwrap());
}

#[test]
fn the_call_that_shows_a_hundred_thousand_jobs_takes_under_a_second() {
    let mut jobs = sequencer(262_144, 16_384);
    let slow = jobs.add_job("slow").unwrap();
    jobs.push(slow, b"working\n").unwrap();
    let line = |n: usize| ".".repeat(n % 7) + "\n";
    let fails = |n: usize| n % 1_000 == 0;
    for n in 1..=100_000 {
        let job = jobs.add_job(&format!("t{n}")).unwrap();
        jobs.push(job, line(n).as_bytes()).unwrap();
        assert!(end(&mut jobs, job, fails(n).into()).is_empty());
    }

    let start = Instant::now();
    let text = end(&mut jobs, slow, 0);
    let time = start.elapsed();

    let mut order: Vec<_> = (1..=100_000).collect();
    order.sort_by_key(|&n| Reverse((fails(n), n % 7)));
    assert_eq!(order[..3], [1_000, 8_000, 15_000]);
    assert_eq!((order[100], order[99_999]), (6, 99_995));
    let mut expected = "<== slow: ok\n".to_string();
    expected.extend(order.into_iter().map(|n| {
        let outcome = if fails(n) {
            "failed with exit code 1"
        } else {
            "ok"
        };
        format!("==> t{n}\n{}<== t{n}: {outcome}\n", line(n))
    }));
    assert!(text == expected.as_bytes());
    assert!(time < Duration::from_secs(1), "it took {time:?}");
}

/// How far a job has got when the slow one ends.
#[derive(Clone, Copy, Debug)]
struct Progress {
    has_spoken: bool,
    is_closed: bool,
    code: Option<i32>,
}

/// Runs a build in which `count` jobs get that far behind a slow one. The rest of each job's calls
/// come when it has the floor, or when the floor is free.
fn run_backlog(count: usize, progress: Progress) {
    let mut jobs = sequencer(1 << 16, 1 << 12);
    let slow = jobs.add_job("slow").unwrap();
    jobs.push(slow, b"working\n").unwrap();
    let ids: Vec<_> = (0..count).map(|_| jobs.add_job("a").unwrap()).collect();
    for (n, &job) in ids.iter().enumerate() {
        if progress.has_spoken {
            jobs.push(job, &b"......\n"[n % 7..]).unwrap();
        }
        if progress.is_closed {
            jobs.close_output(job).unwrap();
        }
        if let Some(code) = progress.code {
            jobs.report_exit(job, &Exit::Code(code)).unwrap();
        }
    }

    end(&mut jobs, slow, 0);
    let mut in_order = ids.into_iter();
    while !jobs.is_done().unwrap() {
        let job = jobs.live_job().unwrap().or_else(|| in_order.next());
        if !progress.is_closed {
            jobs.close_output(job.unwrap()).unwrap();
        }
        if progress.code.is_none() {
            jobs.report_exit(job.unwrap(), &Exit::Code(0)).unwrap();
        }
    }
}

#[test]
fn a_job_costs_about_as_much_in_a_huge_build_as_in_one_of_twelve() {
    let mut too_slow = Vec::new();
    for (has_spoken, is_closed) in [(false, false), (false, true), (true, false), (true, true)] {
        for code in [None, Some(0), Some(1)] {
            let progress = Progress {
                has_spoken,
                is_closed,
                code,
            };
            let [small, huge] = [12, 60_000].map(|count| {
                let start = Instant::now();
                (0..60_000 / count).for_each(|_| run_backlog(count, progress));
                start.elapsed()
            });

            // The margin is for caches and a busy machine. A search of all jobs is far outside it.
            if huge > 10 * small {
                too_slow.push(format!("{progress:?}: {huge:?} against {small:?}"));
            }
        }
    }
    assert!(too_slow.is_empty(), "{too_slow:#?}");
}

/// Makes every kind of paced call, as `count` jobs pile up behind one that never ends its line.
fn pile_up(count: usize, line: &[u8], code: i32) {
    let buffering = Buffering {
        capacity: 8,
        read_size: 4,
    };
    let pacing = Pacing {
        patience: u64::MAX,
        grace: u64::MAX,
        backlog: u64::MAX,
    };
    let mut jobs = Sequencer::with_pacing(&buffering, &pacing).unwrap();
    let slow = jobs.add_job("slow").unwrap();
    for n in 1..=count {
        jobs.tell_time(n as u64).unwrap();
        jobs.push(slow, b".").unwrap();
        let job = jobs.add_job("a").unwrap();
        jobs.push(job, line).unwrap();
        jobs.report_exit(job, &Exit::Code(code)).unwrap();
        if n % 2 == 0 {
            jobs.close_output(job).unwrap();
        }
        assert_eq!(jobs.deadline().unwrap(), None);
    }
    assert_eq!(jobs.live_job().unwrap(), Some(slow));
}

#[test]
fn a_paced_call_that_ends_no_turn_is_no_slower_as_jobs_pile_up() {
    for (line, code) in [("ok\n", 0), ("paused\n", 0), ("bad\n", 1)] {
        let [small, huge] = [12, 60_000].map(|count| {
            let start = Instant::now();
            (0..60_000 / count).for_each(|_| pile_up(count, line.as_bytes(), code));
            start.elapsed()
        });

        // The margin is for caches and a busy machine. A search of all jobs is far outside it.
        assert!(huge < 10 * small, "{line:?}: {huge:?} against {small:?}");
    }
}

#[test]
fn a_job_that_is_called_forward_follows_a_hundred_thousand_failures_in_one_quick_call() {
    let mut jobs = sequencer(1 << 16, 1 << 12);
    let (slow, db) = (jobs.add_job("slow").unwrap(), jobs.add_job("db").unwrap());
    jobs.push(slow, b"working").unwrap();
    jobs.push(db, b"waiting for lock\n").unwrap();
    let mut expected = "\n".to_string();
    for n in 0..100_000 {
        let job = jobs.add_job(&n.to_string()).unwrap();
        assert!(end(&mut jobs, job, 1).is_empty());
        expected += &format!("<== {n}: failed with exit code 1\n");
    }
    expected += "==> db\nwaiting for lock\n";

    let start = Instant::now();
    let text = jobs.call_forward(db).unwrap().text;
    let time = start.elapsed();
    assert!(text == expected.as_bytes());
    assert!(time < Duration::from_secs(2), "it took {time:?}");
}

/// Calls each of `count` waiting jobs forward, the latest first.
fn call_each_forward(count: usize) {
    let mut jobs = sequencer(1 << 16, 1 << 12);
    let ids: Vec<_> = (0..=count).map(|_| jobs.add_job("a").unwrap()).collect();
    for &job in &ids {
        jobs.push(job, b"hello\n").unwrap();
    }
    for &job in ids[1..].iter().rev() {
        assert_eq!(jobs.call_forward(job).unwrap().text, b"==> a\nhello\n");
        assert_eq!(jobs.live_job().unwrap(), Some(job));
    }
}

#[test]
fn calling_a_job_forward_costs_about_as_much_in_a_huge_build_as_in_one_of_twelve() {
    let [small, huge] = [12, 60_000].map(|count| {
        let start = Instant::now();
        (0..60_000 / count).for_each(|_| call_each_forward(count));
        start.elapsed()
    });

    // The margin is for caches and a busy machine. A search of all jobs is far outside it.
    assert!(huge < 10 * small, "{huge:?} against {small:?}");
}

/// Has `together`'s pacing.
fn paced(capacity: usize, read_size: usize) -> Sequencer {
    let buffering = Buffering {
        capacity,
        read_size,
    };
    let pacing = Pacing {
        patience: 2_000,
        grace: 1_000,
        backlog: 16 << 20,
    };
    Sequencer::with_pacing(&buffering, &pacing).unwrap()
}

fn time(run: impl FnOnce()) -> Duration {
    let start = Instant::now();
    run();
    start.elapsed()
}

/// Runs 100,000 jobs of three lines, twelve at a time.
fn run_twelve_at_a_time(are_added_first: bool) {
    let mut jobs = paced(16_384, 16_384);
    let line = ".".repeat(79) + "\n";
    let count = if are_added_first { 100_000 } else { 0 };
    let added: Vec<_> = (0..count).map(|_| jobs.add_job("a").unwrap()).collect();
    let (mut running, mut started) = (Vec::new(), 0);
    while started < 100_000 || !running.is_empty() {
        while started < 100_000 && running.len() < 12 {
            let job = added.get(started).copied();
            running.push((job.unwrap_or_else(|| jobs.add_job("a").unwrap()), 0));
            started += 1;
        }
        running.retain_mut(|(job, lines)| {
            if jobs.is_paused(*job).unwrap() {
                return true;
            }
            if *lines == 3 {
                end(&mut jobs, *job, 0);
                return false;
            }
            jobs.push(*job, line.as_bytes()).unwrap();
            *lines += 1;
            true
        });
    }
    assert!(jobs.is_done().unwrap());
}

#[test]
fn a_huge_build_is_no_slower_if_its_jobs_are_added_first() {
    let [quick, taken] = [false, true].map(|is_first| time(|| run_twelve_at_a_time(is_first)));

    // The margin is for caches and a busy machine. A search of all jobs is far outside it.
    assert!(taken < 10 * quick, "{taken:?} against {quick:?}");
}

/// Ends 100,000 silent jobs, while three long ones talk.
fn run_beside_three_talkers(capacity: usize) {
    let mut jobs = paced(capacity, 65_536);
    let line = ".".repeat(79) + "\n";
    let talkers = ["a", "b", "c"].map(|name| jobs.add_job(name).unwrap());
    for now in 0..100_000 {
        jobs.tell_time(now).unwrap();
        for talker in talkers {
            if !jobs.is_paused(talker).unwrap() {
                jobs.push(talker, line.as_bytes()).unwrap();
            }
        }
        let job = jobs.add_job("short").unwrap();
        end(&mut jobs, job, 0);
    }
    for talker in talkers {
        end(&mut jobs, talker, 0);
    }
    assert!(jobs.is_done().unwrap());
}

#[test]
fn a_huge_build_is_no_slower_if_its_talkers_are_paused_at_each_line() {
    let [quick, taken] = [262_144, 65_536].map(|size| time(|| run_beside_three_talkers(size)));

    // The margin is for caches and a busy machine. A search of all jobs is far outside it.
    assert!(taken < 10 * quick, "{taken:?} against {quick:?}");
}

/// The state that most of a build's jobs are in. Five bytes pause a job.
#[derive(Clone, Copy, Debug)]
struct Crowd {
    text: &'static str,
    code: Option<i32>,
    has_had_floor: bool,
    is_closed: bool,
}

/// Ends `count` turns early in each way that there is, beside a crowd of that many jobs.
fn switch_beside(count: usize, crowd: Crowd) {
    let mut jobs = sequencer(8, 4);
    let [a, b, running, success] = ["a"; 4].map(|name| jobs.add_job(name).unwrap());
    jobs.report_exit(success, &Exit::Code(0)).unwrap();
    jobs.push(a, b".").unwrap();
    let ids: Vec<_> = (0..count).map(|_| jobs.add_job("a").unwrap()).collect();
    for &job in &ids {
        if let Some(code) = crowd.code {
            jobs.report_exit(job, &Exit::Code(code)).unwrap();
        }
        if crowd.has_had_floor {
            jobs.call_forward(job).unwrap();
        }
    }
    jobs.push(b, b".").unwrap();
    jobs.call_forward(b).unwrap();
    for &job in &ids {
        jobs.push(job, crowd.text.as_bytes()).unwrap();
        if crowd.is_closed {
            jobs.close_output(job).unwrap();
        }
    }

    for _ in 0..count {
        for (job, text) in [
            (a, "1234"),
            (a, "5"),
            (b, "1234"),
            (b, "5"),
            (running, "."),
            (success, "."),
        ] {
            if !jobs.is_paused(job).unwrap() {
                jobs.push(job, text.as_bytes()).unwrap();
            }
        }
        jobs.pass_floor().unwrap();
        jobs.call_forward(running).unwrap();
        jobs.call_forward(success).unwrap();
    }
}

#[test]
fn ending_a_turn_early_costs_about_as_much_in_a_huge_build_whatever_its_jobs_are_doing() {
    let mut too_slow = Vec::new();
    for text in ["", ".", "12345"] {
        for (code, has_had_floor) in [
            (None, false),
            (Some(0), false),
            (Some(1), false),
            (Some(1), true),
        ] {
            for is_closed in [false, true] {
                let crowd = Crowd {
                    text,
                    code,
                    has_had_floor,
                    is_closed,
                };
                let [small, huge] = [12, 24_000].map(|count| {
                    time(|| (0..24_000 / count).for_each(|_| switch_beside(count, crowd)))
                });

                // The margin is for caches and a busy machine. A search of all jobs is far outside it.
                if huge > 5 * small {
                    too_slow.push(format!("{crowd:?}: {huge:?} against {small:?}"));
                }
            }
        }
    }
    assert!(too_slow.is_empty(), "{too_slow:#?}");
}

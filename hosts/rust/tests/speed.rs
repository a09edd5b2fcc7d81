//! Checks that a huge build costs about as much for each job as a small one.

mod common;

use common::{end, sequencer};
use std::cmp::Reverse;
use std::time::{Duration, Instant};
use stet_sequencer::{Buffering, Exit, Pacing, Sequencer};

fn time<T>(run: impl FnOnce() -> T) -> (T, Duration) {
    let start = Instant::now();
    (run(), start.elapsed())
}

/// Fails unless the run with the second input takes under `margin` times as long as with the first.
/// The margin is for caches and a busy machine. A search of all jobs is far outside it.
fn compare<T>(margin: u32, inputs: [T; 2], run: impl Fn(T)) -> Result<(), String> {
    let [quick, taken] = inputs.map(|input| time(|| run(input)).1);
    if taken < margin * quick {
        Ok(())
    } else {
        Err(format!("{taken:?} against {quick:?}"))
    }
}

/// Compares one build of `count` jobs with as many jobs in builds of twelve.
fn compare_with_twelve(margin: u32, count: usize, build: impl Fn(usize)) -> Result<(), String> {
    compare(margin, [12, count], |size| {
        (0..count / size).for_each(|_| build(size))
    })
}

#[test]
fn the_call_that_shows_a_hundred_thousand_jobs_takes_under_a_second() {
    let mut jobs = sequencer(262_144, 16_384);
    let slow = jobs.add_job("slow").unwrap();
    jobs.push(slow, b"working\n").unwrap();
    let line = |n: usize| ".".repeat(n % 7) + "\n";
    let fails = |n: usize| n % 1_000 == 0;
    for n in 1..=100_000 {
        let job = jobs.add_job(&format!("t{n}")).unwrap();
        jobs.push(job, line(n).as_bytes()).unwrap();
        assert!(end(&mut jobs, job, fails(n).into()).is_empty());
    }

    let (text, taken) = time(|| end(&mut jobs, slow, 0));

    let mut order: Vec<_> = (1..=100_000).collect();
    order.sort_by_key(|&n| Reverse((fails(n), n % 7)));
    assert_eq!(order[..3], [1_000, 8_000, 15_000]);
    assert_eq!((order[100], order[99_999]), (6, 99_995));
    let mut expected = "<== slow: ok\n".to_string();
    expected.extend(order.into_iter().map(|n| {
        let outcome = if fails(n) {
            "failed with exit code 1"
        } else {
            "ok"
        };
        format!("==> t{n}\n{}<== t{n}: {outcome}\n", line(n))
    }));
    assert!(text == expected.as_bytes());
    assert!(taken < Duration::from_secs(1), "it took {taken:?}");
}

/// How far a job has got when the slow one ends.
#[derive(Clone, Copy, Debug)]
struct Progress {
    has_spoken: bool,
    is_closed: bool,
    code: Option<i32>,
}

/// Runs a build in which `count` jobs get that far behind a slow one. The rest of each job's calls
/// come when it has the floor, or when the floor is free.
fn run_backlog(count: usize, progress: Progress) {
    let mut jobs = sequencer(1 << 16, 1 << 12);
    let slow = jobs.add_job("slow").unwrap();
    jobs.push(slow, b"working\n").unwrap();
    let ids: Vec<_> = (0..count).map(|_| jobs.add_job("a").unwrap()).collect();
    for (n, &job) in ids.iter().enumerate() {
        if progress.has_spoken {
            jobs.push(job, &b"......\n"[n % 7..]).unwrap();
        }
        if progress.is_closed {
            jobs.close_output(job).unwrap();
        }
        if let Some(code) = progress.code {
            jobs.report_exit(job, &Exit::Code(code)).unwrap();
        }
    }

    end(&mut jobs, slow, 0);
    let mut in_order = ids.into_iter();
    while !jobs.is_done().unwrap() {
        let job = jobs.live_job().unwrap().or_else(|| in_order.next());
        if !progress.is_closed {
            jobs.close_output(job.unwrap()).unwrap();
        }
        if progress.code.is_none() {
            jobs.report_exit(job.unwrap(), &Exit::Code(0)).unwrap();
        }
    }
}

#[test]
fn a_job_costs_about_as_much_in_a_huge_build_as_in_one_of_twelve() {
    let mut too_slow = Vec::new();
    for (has_spoken, is_closed) in [(false, false), (false, true), (true, false), (true, true)] {
        for code in [None, Some(0), Some(1)] {
            let progress = Progress {
                has_spoken,
                is_closed,
                code,
            };
            if let Err(times) =
                compare_with_twelve(10, 60_000, |count| run_backlog(count, progress))
            {
                too_slow.push(format!("{progress:?}: {times}"));
            }
        }
    }
    assert!(too_slow.is_empty(), "{too_slow:#?}");
}

/// Makes every kind of paced call, as `count` jobs pile up behind one that never ends its line.
fn pile_up(count: usize, line: &[u8], code: i32) {
    let buffering = Buffering {
        capacity: 8,
        read_size: 4,
    };
    let pacing = Pacing {
        patience: u64::MAX,
        grace: u64::MAX,
        backlog: u64::MAX,
    };
    let mut jobs = Sequencer::with_pacing(&buffering, &pacing).unwrap();
    let slow = jobs.add_job("slow").unwrap();
    for n in 1..=count {
        jobs.tell_time(n as u64).unwrap();
        jobs.push(slow, b".").unwrap();
        let job = jobs.add_job("a").unwrap();
        jobs.push(job, line).unwrap();
        jobs.report_exit(job, &Exit::Code(code)).unwrap();
        if n % 2 == 0 {
            jobs.close_output(job).unwrap();
        }
        assert_eq!(jobs.deadline().unwrap(), None);
    }
    assert_eq!(jobs.live_job().unwrap(), Some(slow));
}

#[test]
fn a_paced_call_that_ends_no_turn_is_no_slower_as_jobs_pile_up() {
    for (line, code) in [("ok\n", 0), ("paused\n", 0), ("bad\n", 1)] {
        compare_with_twelve(10, 60_000, |count| pile_up(count, line.as_bytes(), code)).expect(line);
    }
}

#[test]
fn a_job_that_is_called_forward_follows_a_hundred_thousand_failures_in_one_quick_call() {
    let mut jobs = sequencer(1 << 16, 1 << 12);
    let (slow, db) = (jobs.add_job("slow").unwrap(), jobs.add_job("db").unwrap());
    jobs.push(slow, b"working").unwrap();
    jobs.push(db, b"waiting for lock\n").unwrap();
    let mut expected = "\n".to_string();
    for n in 0..100_000 {
        let job = jobs.add_job(&n.to_string()).unwrap();
        assert!(end(&mut jobs, job, 1).is_empty());
        expected += &format!("<== {n}: failed with exit code 1\n");
    }
    expected += "==> db\nwaiting for lock\n";

    let (text, taken) = time(|| jobs.call_forward(db).unwrap().text);
    assert!(text == expected.as_bytes());
    assert!(taken < Duration::from_secs(2), "it took {taken:?}");
}

/// Calls each of `count` waiting jobs forward, the latest first.
fn call_each_forward(count: usize) {
    let mut jobs = sequencer(1 << 16, 1 << 12);
    let ids: Vec<_> = (0..=count).map(|_| jobs.add_job("a").unwrap()).collect();
    for &job in &ids {
        jobs.push(job, b"hello\n").unwrap();
    }
    for &job in ids[1..].iter().rev() {
        assert_eq!(jobs.call_forward(job).unwrap().text, b"==> a\nhello\n");
        assert_eq!(jobs.live_job().unwrap(), Some(job));
    }
}

#[test]
fn calling_a_job_forward_costs_about_as_much_in_a_huge_build_as_in_one_of_twelve() {
    compare_with_twelve(10, 60_000, call_each_forward).unwrap();
}

/// Has `together`'s pacing.
fn paced(capacity: usize, read_size: usize) -> Sequencer {
    let buffering = Buffering {
        capacity,
        read_size,
    };
    let pacing = Pacing {
        patience: 2_000,
        grace: 1_000,
        backlog: 16 << 20,
    };
    Sequencer::with_pacing(&buffering, &pacing).unwrap()
}

/// Runs 100,000 jobs of three lines, twelve at a time.
fn run_twelve_at_a_time(are_added_first: bool) {
    let mut jobs = paced(16_384, 16_384);
    let line = ".".repeat(79) + "\n";
    let count = if are_added_first { 100_000 } else { 0 };
    let added: Vec<_> = (0..count).map(|_| jobs.add_job("a").unwrap()).collect();
    let (mut running, mut started) = (Vec::new(), 0);
    while started < 100_000 || !running.is_empty() {
        while started < 100_000 && running.len() < 12 {
            let job = added.get(started).copied();
            running.push((job.unwrap_or_else(|| jobs.add_job("a").unwrap()), 0));
            started += 1;
        }
        running.retain_mut(|(job, lines)| {
            if jobs.is_paused(*job).unwrap() {
                return true;
            }
            if *lines == 3 {
                end(&mut jobs, *job, 0);
                return false;
            }
            jobs.push(*job, line.as_bytes()).unwrap();
            *lines += 1;
            true
        });
    }
    assert!(jobs.is_done().unwrap());
}

#[test]
fn a_huge_build_is_no_slower_if_its_jobs_are_added_first() {
    compare(10, [false, true], run_twelve_at_a_time).unwrap();
}

/// Ends 100,000 silent jobs, while three long ones talk.
fn run_beside_three_talkers(capacity: usize) {
    let mut jobs = paced(capacity, 65_536);
    let line = ".".repeat(79) + "\n";
    let talkers = ["a", "b", "c"].map(|name| jobs.add_job(name).unwrap());
    for now in 0..100_000 {
        jobs.tell_time(now).unwrap();
        for talker in talkers {
            if !jobs.is_paused(talker).unwrap() {
                jobs.push(talker, line.as_bytes()).unwrap();
            }
        }
        let job = jobs.add_job("short").unwrap();
        end(&mut jobs, job, 0);
    }
    for talker in talkers {
        end(&mut jobs, talker, 0);
    }
    assert!(jobs.is_done().unwrap());
}

#[test]
fn a_huge_build_is_no_slower_if_its_talkers_are_paused_at_each_line() {
    compare(10, [262_144, 65_536], run_beside_three_talkers).unwrap();
}

/// The state that most of a build's jobs are in. Five bytes pause a job.
#[derive(Clone, Copy, Debug)]
struct Crowd {
    text: &'static str,
    code: Option<i32>,
    has_had_floor: bool,
    is_closed: bool,
}

/// Ends `count` turns early in each way that there is, beside a crowd of that many jobs.
fn switch_beside(count: usize, crowd: Crowd) {
    let mut jobs = sequencer(8, 4);
    let [a, b, running, success] = ["a"; 4].map(|name| jobs.add_job(name).unwrap());
    jobs.report_exit(success, &Exit::Code(0)).unwrap();
    jobs.push(a, b".").unwrap();
    let ids: Vec<_> = (0..count).map(|_| jobs.add_job("a").unwrap()).collect();
    for &job in &ids {
        if let Some(code) = crowd.code {
            jobs.report_exit(job, &Exit::Code(code)).unwrap();
        }
        if crowd.has_had_floor {
            jobs.call_forward(job).unwrap();
        }
    }
    jobs.push(b, b".").unwrap();
    jobs.call_forward(b).unwrap();
    for &job in &ids {
        jobs.push(job, crowd.text.as_bytes()).unwrap();
        if crowd.is_closed {
            jobs.close_output(job).unwrap();
        }
    }

    for _ in 0..count {
        for (job, text) in [
            (a, "1234"),
            (a, "5"),
            (b, "1234"),
            (b, "5"),
            (running, "."),
            (success, "."),
        ] {
            if !jobs.is_paused(job).unwrap() {
                jobs.push(job, text.as_bytes()).unwrap();
            }
        }
        jobs.pass_floor().unwrap();
        jobs.call_forward(running).unwrap();
        jobs.call_forward(success).unwrap();
    }
}

#[test]
fn ending_a_turn_early_costs_about_as_much_in_a_huge_build_whatever_its_jobs_are_doing() {
    let mut too_slow = Vec::new();
    for text in ["", ".", "12345"] {
        for (code, has_had_floor) in [
            (None, false),
            (Some(0), false),
            (Some(1), false),
            (Some(1), true),
        ] {
            for is_closed in [false, true] {
                let crowd = Crowd {
                    text,
                    code,
                    has_had_floor,
                    is_closed,
                };
                if let Err(times) =
                    compare_with_twelve(5, 24_000, |count| switch_beside(count, crowd))
                {
                    too_slow.push(format!("{crowd:?}: {times}"));
                }
            }
        }
    }
    assert!(too_slow.is_empty(), "{too_slow:#?}");
}

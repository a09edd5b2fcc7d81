//! Calls the crate directly: its errors as Rust sees them, and loads of a real size.

mod common;

use common::{end, sequencer};
use stet_sequencer::{stet, Buffering, Exit, JobId, Refusal, Sequencer};

#[test]
fn a_buffer_that_could_never_take_a_read_is_rejected() {
    for (capacity, read_size) in [(0, 0), (8, 0), (8, 9), (usize::MAX, 1)] {
        assert!(Sequencer::new(&Buffering {
            capacity,
            read_size
        })
        .is_err());
    }
}

#[test]
fn a_refusal_leaves_the_sequencer_usable() {
    let mut jobs = sequencer(4, 4);
    let job = jobs.add_job("a").unwrap();
    assert!(matches!(
        jobs.push(job, b"12345"),
        Err(stet::Error::Failed(Refusal::NoRoom(4)))
    ));
    assert_eq!(jobs.push(job, b"1234").unwrap().text, b"==> a\n1234");
    assert_eq!(end(&mut jobs, job, 0), b"\n<== a: ok\n");
    assert!(matches!(
        jobs.push(job, b"5"),
        Err(stet::Error::Failed(Refusal::UnknownJob))
    ));
}

#[test]
fn a_refusal_says_why_when_it_is_printed() {
    let mut jobs = sequencer(12, 6);
    let [a, b, _] = ["a", "b", "c"].map(|name| jobs.add_job(name).unwrap());
    assert_eq!(jobs.push(a, b"a\n").unwrap().text, b"==> a\na\n");
    assert_eq!(jobs.push(b, b"123456").unwrap().stop_reading, None);
    assert_eq!(jobs.push(b, b"12345").unwrap().stop_reading, Some(b));
    assert_eq!(
        jobs.push(b, b"12").unwrap_err().to_string(),
        "the job's buffer only has room for 1 byte"
    );

    assert!(jobs.close_output(b).unwrap().text.is_empty());
    assert_eq!(
        jobs.close_output(b).unwrap_err().to_string(),
        "the job's output was already closed"
    );
    assert!(jobs.report_exit(b, &Exit::Code(0)).unwrap().text.is_empty());
    assert_eq!(
        jobs.report_exit(b, &Exit::Code(0)).unwrap_err().to_string(),
        "the job's exit status was already reported"
    );
    assert_eq!(
        jobs.push(JobId(3), b"x").unwrap_err().to_string(),
        "the job was never added, or has ended"
    );
}

#[test]
fn a_hundred_megabytes_of_colored_text_pass_unchanged() {
    let line = "\x1b[1m\x1b[38;5;9merror[E0308]\x1b[0m\x1b[1m: expected `u8`, found `&str` → src/é.rs\x1b[0m\n";
    let input = line.repeat(100_000_000 / line.len());
    let mut jobs = sequencer(1 << 16, 1 << 16);
    let job = jobs.add_job("a").unwrap();
    let mut stream = Vec::new();
    for chunk in input.as_bytes().chunks(1 << 16) {
        stream.extend(jobs.push(job, chunk).unwrap().text);
    }
    assert!(stream.strip_prefix(b"==> a\n") == Some(input.as_bytes()));
}

#[test]
fn ten_thousand_jobs_can_wait_behind_one() {
    let mut jobs = sequencer(1 << 16, 1 << 12);
    let slow = jobs.add_job("slow").unwrap();
    jobs.push(slow, b"working\n").unwrap();
    for n in 0..10_000 {
        let job = jobs.add_job(&n.to_string()).unwrap();
        jobs.push(job, b"hello\n").unwrap();
        assert!(end(&mut jobs, job, (n == 9_999).into()).is_empty());
    }

    let mut expected =
        "<== slow: ok\n==> 9999\nhello\n<== 9999: failed with exit code 1\n".to_string();
    expected.extend((0..9_999).map(|n| format!("==> {n}\nhello\n<== {n}: ok\n")));
    assert!(end(&mut jobs, slow, 0) == expected.as_bytes());
    assert!(jobs.is_done().unwrap());
}

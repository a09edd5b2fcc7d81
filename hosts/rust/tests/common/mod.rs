//! What the tests of the calls and the tests of their speed share.

use stet_sequencer::{Buffering, Exit, JobId, Sequencer};

pub fn sequencer(capacity: usize, read_size: usize) -> Sequencer {
    Sequencer::new(&Buffering {
        capacity,
        read_size,
    })
    .unwrap()
}

pub fn end(jobs: &mut Sequencer, job: JobId, code: i32) -> Vec<u8> {
    let mut text = jobs.close_output(job).unwrap().text;
    text.extend(jobs.report_exit(job, &Exit::Code(code)).unwrap().text);
    text
}

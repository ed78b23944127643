//! Runs huge downloads through the built library, in simulated time and with no real bytes.

use std::collections::BTreeMap;
use std::time::{Duration, Instant};

use stet_mirror_director::stet::Micros;
use stet_mirror_director::{Director, File, MirrorId, Options, Order, Range, Status, Verdict};

const MIB: i64 = 1 << 20;
const TICK_MS: i64 = 100;

fn file(size: i64, block_size: i64) -> File {
    File { size, block_size, version: "v1".into() }
}

fn director(size: i64, block_size: i64, options: &Options, mirrors: usize) -> Director {
    let mut director = Director::new(&file(size, block_size), options).unwrap();
    for _ in 0..mirrors {
        director.add_mirror().unwrap();
    }
    director
}

fn resume(record: &[u8], size: i64, block_size: i64) -> Director {
    Director::resume(record, &file(size, block_size), &Options::with_defaults()).unwrap()
}

/// Has each mirror send this many bytes in each tick, from time zero until `goal` bytes are
/// verified. Returns how many ticks that took, and how many bytes were written.
fn fetch(director: &mut Director, goal: i64, per_tick: impl Fn(MirrorId) -> i64) -> (i64, i64) {
    let mut open = BTreeMap::new();
    let (mut ticks, mut written) = (0, 0);
    while director.verified_bytes().unwrap() < goal {
        assert_eq!(director.status().unwrap(), Status::Downloading);
        for order in director.plan(Micros::from_millis(ticks * TICK_MS)).unwrap() {
            match order {
                Order::Fetch { request, range } => drop(open.insert(request, range.start)),
                Order::Shorten { .. } => {}
                Order::Cancel(request) => drop(open.remove(&request)),
            }
        }

        ticks += 1;
        let now = Micros::from_millis(ticks * TICK_MS);
        open.retain(|request, next| {
            let range = Range { start: *next, end: *next + per_tick(request.mirror) };
            let receipt = director.received(request, "v1", &range, now).unwrap();
            written += receipt.write.map_or(0, |write| write.end - write.start);
            for check in receipt.checks {
                assert_eq!(director.checked(&check, true).unwrap(), Verdict::Verified);
            }
            *next = range.end;
            receipt.wants_more
        });
    }
    (ticks, written)
}

/// Fetches from mirrors of 100 MB/s each.
fn fetch_evenly(director: &mut Director, goal: i64) {
    fetch(director, goal, |_| 10_000_000);
}

#[test]
fn a_tebibyte_from_sixteen_mirrors_takes_close_to_the_ideal_time() {
    const SIZE: i64 = 1 << 40;
    let per_tick: Vec<i64> = (0..16).map(|i| 500 << i).collect(); // 5 KB/s to 164 MB/s
    let mut director = director(SIZE, MIB, &Options::with_defaults(), per_tick.len());
    let (ticks, written) = fetch(&mut director, SIZE, |mirror| per_tick[mirror.0 as usize]);
    assert_eq!((director.status().unwrap(), written), (Status::Complete, SIZE));
    // A request lasts 16 ticks or more, and only its last can be partly idle.
    let ideal = SIZE / per_tick.iter().sum::<i64>();
    assert!(ticks <= ideal + ideal / 16, "{ticks} ticks, where {ideal} is ideal");
}

/// This leaves as many gaps in the file as there can be.
#[test]
fn every_other_block_fails_after_the_whole_file_has_arrived() {
    const BLOCKS: i64 = 100_000;
    let mut director = director(BLOCKS * MIB, MIB, &Options::with_defaults(), 2);
    for round in 0..2 {
        let mut checks = Vec::new();
        while let orders @ [_, ..] = &director.plan(Micros(0)).unwrap()[..] {
            for order in orders {
                let Order::Fetch { request, range } = order else { panic!("{order:?}") };
                checks.extend(director.received(request, "v1", range, Micros(0)).unwrap().checks);
            }
        }

        assert_eq!(checks.len() as i64, BLOCKS >> round);
        for check in checks {
            let passed = round == 1 || check.block.start / MIB % 2 == 0;
            if let Verdict::Blamed(mirror) = director.checked(&check, passed).unwrap() {
                director.reinstate(mirror).unwrap();
            }
        }
    }
    assert_eq!(director.status().unwrap(), Status::Complete);
}

#[test]
fn half_a_tebibyte_is_saved_in_4_kib_and_resumed_in_10_ms() {
    const SIZE: i64 = 1 << 40;
    let mut director = director(SIZE, MIB, &Options::with_defaults(), 16);
    fetch_evenly(&mut director, SIZE / 2);
    assert!(director.save().unwrap().len() < 4096);

    // The best of several leaves out the time that other tests take from this one.
    let times = (0..5).map(|_| {
        let started = Instant::now();
        let rechecks = resume(&director.save().unwrap(), SIZE, MIB).rechecks(10).unwrap();
        assert_eq!(rechecks.len(), 10);
        started.elapsed()
    });
    assert!(times.min().unwrap() < Duration::from_millis(10));
}

#[test]
fn a_complete_tebibyte_resumes_with_only_rechecks_to_do() {
    const SIZE: i64 = 1 << 40;
    let mut director = director(SIZE, MIB, &Options::with_defaults(), 16);
    fetch_evenly(&mut director, SIZE);
    assert_eq!(director.status().unwrap(), Status::Complete);

    let mut director = resume(&director.save().unwrap(), SIZE, MIB);
    assert_eq!(director.plan(Micros(0)).unwrap(), []);
    let rechecks = director.rechecks(i64::MAX).unwrap();
    assert_eq!(rechecks.len(), 1_048_576);
    for check in rechecks {
        assert_eq!(director.status().unwrap(), Status::Downloading);
        assert_eq!(director.checked(&check, true).unwrap(), Verdict::Verified);
    }
    assert_eq!(director.status().unwrap(), Status::Complete);
}

/// This gives a record as many gaps as whole blocks can.
#[test]
fn every_other_block_is_lost_and_the_download_is_resumed_again() {
    const BLOCKS: i64 = 100_000;
    let mut director = director(BLOCKS * MIB, MIB, &Options::with_defaults(), 2);
    fetch_evenly(&mut director, BLOCKS * MIB);
    let mut director = resume(&director.save().unwrap(), BLOCKS * MIB, MIB);
    for check in director.rechecks(BLOCKS).unwrap().iter().step_by(2) {
        assert_eq!(director.checked(check, false).unwrap(), Verdict::Lost);
    }

    let mut director = resume(&director.save().unwrap(), BLOCKS * MIB, MIB);
    fetch_evenly(&mut director, BLOCKS / 2 * MIB);
    for check in director.rechecks(BLOCKS).unwrap() {
        assert_eq!(check.block.start / MIB % 2, 1);
        assert_eq!(director.checked(&check, true).unwrap(), Verdict::Verified);
    }
    assert_eq!(director.status().unwrap(), Status::Complete);
}

/// No check is answered until the end, so each mirror leaves many unverified bytes behind.
#[test]
fn a_tebibyte_arrives_from_mirrors_that_are_each_replaced_partway_through_a_request() {
    const SIZE: i64 = 1 << 40;
    let options = Options { min_request: 2 * MIB, ..Options::with_defaults() };
    let mut director = director(SIZE, MIB, &options, 16);
    assert!(director.replace_mirror(MirrorId(16)).is_err());

    let mut checks = Vec::new();
    while let orders @ [_, ..] = &director.plan(Micros(0)).unwrap()[..] {
        for order in orders {
            let Order::Fetch { request, range } = order else { continue };
            let part = Range { start: range.start, end: range.start + MIB };
            checks.extend(director.received(request, "v1", &part, Micros(0)).unwrap().checks);
            director.replace_mirror(request.mirror).unwrap();
            assert_eq!(director.received(request, "v1", range, Micros(0)).unwrap().write, None);
        }
    }

    assert_eq!(checks.len(), 1_048_576);
    checks.sort_by_key(|check| check.block.start);
    assert_eq!(director.checked(&checks[0], false).unwrap(), Verdict::Suspected(vec![]));
    for check in &checks[1..] {
        assert_eq!(director.checked(check, true).unwrap(), Verdict::Verified);
    }
    fetch_evenly(&mut director, SIZE);
    assert_eq!(director.status().unwrap(), Status::Complete);
}

#[test]
fn the_largest_file_can_be_finished_and_resumed() {
    let options =
        Options { min_request: 1 << 60, max_request: i64::MAX, ..Options::with_defaults() };
    let mut director = director(i64::MAX, (1 << 61) + 1, &options, 3);
    while director.status().unwrap() == Status::Downloading {
        for order in director.plan(Micros(0)).unwrap() {
            let Order::Fetch { request, range } = order else { panic!("{order:?}") };
            for check in director.received(&request, "v1", &range, Micros(0)).unwrap().checks {
                director.checked(&check, true).unwrap();
            }
        }
    }
    assert_eq!(director.verified_bytes().unwrap(), i64::MAX);

    let mut director = resume(&director.save().unwrap(), i64::MAX, (1 << 61) + 1);
    for check in director.rechecks(i64::MAX).unwrap() {
        director.checked(&check, true).unwrap();
    }
    assert_eq!(director.verified_bytes().unwrap(), i64::MAX);
}

#[test]
fn a_bad_argument_is_rejected_and_the_download_goes_on() {
    let file = File { size: 10, block_size: 0, version: "v1".into() };
    assert!(Director::new(&file, &Options::with_defaults()).is_err());

    let mut director = director(10, 10, &Options::with_defaults(), 1);
    assert!(director.start_over(&file).is_err());
    assert!(director.plan(Micros(-1)).is_err());
    let [Order::Fetch { request, range }] = director.plan(Micros(0)).unwrap()[..] else { panic!() };
    assert!(director.received(&request, "v1", &Range { start: 0, end: -1 }, Micros(0)).is_err());
    assert_eq!(director.received(&request, "v1", &range, Micros(0)).unwrap().write, Some(range));
}

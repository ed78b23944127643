//! Runs huge downloads through the built library, in simulated time and with no real bytes.

use std::collections::BTreeMap;

use stet_mirror_director::stet::Micros;
use stet_mirror_director::{Director, File, Options, Order, Range, Status, Verdict};

const MIB: i64 = 1 << 20;

fn director(size: i64, block_size: i64, options: &Options, mirrors: usize) -> Director {
    let file = File { size, block_size, version: "v1".into() };
    let mut director = Director::new(&file, options).unwrap();
    for _ in 0..mirrors {
        director.add_mirror().unwrap();
    }
    director
}

#[test]
fn a_tebibyte_from_sixteen_mirrors_takes_close_to_the_ideal_time() {
    const SIZE: i64 = 1 << 40;
    const TICK_MS: i64 = 100;
    let per_tick: Vec<i64> = (0..16).map(|i| 500 << i).collect(); // 5 KB/s to 164 MB/s
    let mut director = director(SIZE, MIB, &Options::with_defaults(), per_tick.len());
    let mut open = BTreeMap::new();
    let (mut ticks, mut written) = (0, 0);

    while director.status().unwrap() == Status::Downloading {
        for order in director.plan(Micros::from_millis(ticks * TICK_MS)).unwrap() {
            match order {
                Order::Fetch { request, range } => drop(open.insert(request, range.start)),
                Order::Shorten { .. } => {}
                Order::Cancel(request) => drop(open.remove(&request)),
            }
        }

        ticks += 1;
        let now = Micros::from_millis(ticks * TICK_MS);
        open.retain(|request, next| {
            let range = Range { start: *next, end: *next + per_tick[request.mirror.0 as usize] };
            let receipt = director.received(request, "v1", &range, now).unwrap();
            written += receipt.write.map_or(0, |write| write.end - write.start);
            for check in receipt.checks {
                assert_eq!(director.checked(&check, true).unwrap(), Verdict::Verified);
            }
            *next = range.end;
            receipt.wants_more
        });
    }

    assert_eq!((director.status().unwrap(), written), (Status::Complete, SIZE));
    // A request lasts 16 ticks or more, and only its last can be partly idle.
    let ideal = SIZE / per_tick.iter().sum::<i64>();
    assert!(ticks <= ideal + ideal / 16, "{ticks} ticks, where {ideal} is ideal");
}

/// This leaves as many gaps in the file as there can be.
#[test]
fn every_other_block_fails_after_the_whole_file_has_arrived() {
    const BLOCKS: i64 = 100_000;
    let mut director = director(BLOCKS * MIB, MIB, &Options::with_defaults(), 2);
    for round in 0..2 {
        let mut checks = Vec::new();
        while let orders @ [_, ..] = &director.plan(Micros(0)).unwrap()[..] {
            for order in orders {
                let Order::Fetch { request, range } = order else { panic!("{order:?}") };
                checks.extend(director.received(request, "v1", range, Micros(0)).unwrap().checks);
            }
        }

        assert_eq!(checks.len() as i64, BLOCKS >> round);
        for check in checks {
            let passed = round == 1 || check.block.start / MIB % 2 == 0;
            if let Verdict::Blamed(mirror) = director.checked(&check, passed).unwrap() {
                director.reinstate(mirror).unwrap();
            }
        }
    }
    assert_eq!(director.status().unwrap(), Status::Complete);
}

#[test]
fn the_largest_file_can_be_finished() {
    let options =
        Options { min_request: 1 << 60, max_request: i64::MAX, ..Options::with_defaults() };
    let mut director = director(i64::MAX, (1 << 61) + 1, &options, 3);
    while director.status().unwrap() == Status::Downloading {
        for order in director.plan(Micros(0)).unwrap() {
            let Order::Fetch { request, range } = order else { panic!("{order:?}") };
            for check in director.received(&request, "v1", &range, Micros(0)).unwrap().checks {
                director.checked(&check, true).unwrap();
            }
        }
    }
    assert_eq!(director.verified_bytes().unwrap(), i64::MAX);
}

#[test]
fn a_bad_argument_is_rejected_and_the_download_goes_on() {
    let file = File { size: 10, block_size: 0, version: "v1".into() };
    assert!(Director::new(&file, &Options::with_defaults()).is_err());

    let mut director = director(10, 10, &Options::with_defaults(), 1);
    assert!(director.start_over(&file).is_err());
    assert!(director.plan(Micros(-1)).is_err());
    let [Order::Fetch { request, range }] = director.plan(Micros(0)).unwrap()[..] else { panic!() };
    assert!(director.received(&request, "v1", &Range { start: 0, end: -1 }, Micros(0)).is_err());
    assert_eq!(director.received(&request, "v1", &range, Micros(0)).unwrap().write, Some(range));
}

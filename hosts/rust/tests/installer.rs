//! Runs the installer with real threads and a real clock.

use std::io::Cursor;
use std::sync::{mpsc, Arc};
use std::thread;
use std::time::Duration;

use installer::simulated::{content, Simulated};
use installer::{download, Mirror, Outcome, Records};
use stet_mirror_director::{File, Options, Standing, Status};

const BLOCK_SIZE: usize = 32 * 1024;
const FAST: usize = 4 << 20;

fn run(wanted: &[u8], mirrors: Vec<Simulated>) -> (Outcome, Vec<u8>) {
    run_over(Vec::new(), wanted, mirrors)
}

/// Downloads to a disk that already holds `old`.
fn run_over(old: Vec<u8>, wanted: &[u8], mirrors: Vec<Simulated>) -> (Outcome, Vec<u8>) {
    let file =
        File { size: wanted.len() as i64, block_size: BLOCK_SIZE as i64, version: "v1".into() };
    let options = Options {
        request_time: Duration::from_millis(100).into(),
        min_request: 10_000,
        patience: Duration::from_millis(25).into(),
        first_rest: Duration::from_millis(5).into(),
        ..Options::with_defaults()
    };
    let mirrors: Vec<_> = mirrors.into_iter().map(|it| Arc::new(it) as Arc<dyn Mirror>).collect();
    let is_good = |index, block: &[u8]| wanted.chunks(BLOCK_SIZE).nth(index) == Some(block);
    let mut disk = Cursor::new(old);
    let records = Records { start_from: None, store: &mut drop };
    let outcome = download(&file, &options, &mirrors, &mut disk, records, is_good, |_| {}).unwrap();
    (outcome, disk.into_inner())
}

#[test]
fn mirrors_of_every_kind_at_once_give_the_right_file() {
    let wanted = content(2_000_003);
    let honest = Simulated::new(&wanted, FAST);
    let (outcome, disk) = run(
        &wanted,
        vec![
            honest.clone(),
            Simulated { drops_after: 7000, ..honest.clone() },
            Simulated::new(&wanted, 500),
            honest.clone().corrupted(),
            Simulated { version: "v0", ..honest.corrupted() },
        ],
    );
    assert_eq!(outcome.status, Status::Complete);
    assert!(disk == wanted);
    assert_eq!(outcome.standings[..3], [Standing::Active, Standing::Active, Standing::Active]);
    assert_eq!(outcome.bytes_written[4], 0);
}

#[test]
fn a_fast_mirror_takes_over_from_one_that_trickles() {
    let wanted = content(20_000);
    let (outcome, disk) =
        run(&wanted, vec![Simulated::new(&wanted, 50), Simulated::new(&wanted, FAST)]);
    assert!(disk == wanted);
    assert!(outcome.bytes_written[0] < 1000, "it was asked for 10,000: {outcome:?}");
}

#[test]
fn a_download_with_no_good_mirror_is_stuck_and_says_why() {
    let wanted = content(1_000_000);
    let honest = Simulated::new(&wanted, FAST);
    let (outcome, _) = run(
        &wanted,
        vec![
            honest.clone().corrupted(),
            Simulated { version: "v2", ..honest.clone() },
            Simulated { drops_after: 0, ..honest },
        ],
    );
    assert_eq!(outcome.status, Status::Stuck);
    let other_version = Standing::OtherVersion("v2".into());
    assert_eq!(outcome.standings, [Standing::Blamed, other_version, Standing::Unresponsive]);
}

#[test]
fn nothing_is_left_of_an_older_file_of_any_length() {
    let sizes = [0, 1, BLOCK_SIZE, 3 * BLOCK_SIZE + 1];
    for (old_size, size) in sizes.into_iter().flat_map(|old| sizes.map(|new| (old, new))) {
        let wanted = content(size);
        let mirrors = vec![Simulated::new(&wanted, FAST)];
        let (outcome, disk) = run_over(vec![7; old_size], &wanted, mirrors);
        assert_eq!(outcome.status, Status::Complete);
        assert!(disk == wanted, "{size} bytes over {old_size}");
    }
}

#[test]
fn a_request_that_ends_without_a_byte_is_reported_for_what_it_was() {
    let wanted = content(1000);
    let empty = Simulated { drops_after: 0, ..Simulated::new(&wanted, FAST) };
    let stale = Simulated { version: "v2", ..empty.clone() };
    let panics = Simulated::new(&[], FAST);
    for (mirror, standing) in [
        (empty, Standing::Unresponsive),
        (panics, Standing::Unresponsive),
        (stale, Standing::OtherVersion("v2".into())),
    ] {
        let (sender, outcome) = mpsc::channel();
        let wanted = wanted.clone();
        thread::spawn(move || sender.send(run(&wanted, vec![mirror]).0));
        let outcome = outcome.recv_timeout(Duration::from_secs(30)).expect("the download ends");
        assert_eq!((outcome.status, outcome.standings), (Status::Stuck, vec![standing]));
    }
}

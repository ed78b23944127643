//! Stops the installer, and starts it again from its records.

use std::error::Error;
use std::io::{self, Cursor, Read, Seek, SeekFrom, Write};
use std::sync::Arc;
use std::thread;
use std::time::{Duration, Instant};

use installer::simulated::{content, Simulated};
use installer::{download, Disk, Mirror, Outcome, Records, Reply};
use stet_mirror_director::{File, Options, Range, Standing, Status};

const MIB: usize = 1 << 20;
const FAST: usize = 256 * MIB;

/// An honest mirror that sends the bytes before `end`, and refuses every connection after that.
struct Failing {
    mirror: Simulated,
    end: usize,
}

impl Mirror for Failing {
    fn get(&self, range: Range) -> io::Result<Reply> {
        if range.start >= self.end as i64 {
            return Err(io::ErrorKind::ConnectionRefused.into());
        }
        self.mirror.get(Range { end: range.end.min(self.end as i64), ..range })
    }
}

/// A download of 16 MiB in blocks of 1 MiB, with the records of all its runs.
struct Install {
    wanted: Vec<u8>,
    records: Vec<Vec<u8>>,
    /// How long each check takes.
    check_time: Duration,
}

impl Install {
    fn new() -> Self {
        Self { wanted: content(16 * MIB), records: Vec::new(), check_time: Duration::ZERO }
    }

    /// One that ended stuck, and its disk.
    fn stuck_at(end: usize) -> (Self, Cursor<Vec<u8>>) {
        let (mut install, mut disk) = (Self::new(), Cursor::default());
        let mirror = Failing { mirror: Simulated::new(&install.wanted, FAST), end };
        let outcome = install.run(&[Arc::new(mirror)], &mut disk).unwrap();
        assert_eq!((outcome.status, outcome.bytes_written), (Status::Stuck, vec![end]));
        (install, disk)
    }

    fn honest(&self, bytes_per_second: usize) -> Arc<dyn Mirror> {
        Arc::new(Simulated::new(&self.wanted, bytes_per_second))
    }

    /// Starts from the last record, if there is one.
    fn run(
        &mut self,
        mirrors: &[Arc<dyn Mirror>],
        disk: &mut impl Disk,
    ) -> Result<Outcome, Box<dyn Error>> {
        let file = File { size: 16 * MIB as i64, block_size: MIB as i64, version: "v1".into() };
        let options =
            Options { first_rest: Duration::from_millis(5).into(), ..Options::with_defaults() };
        let last = self.records.last().cloned();
        let mut store = |record| self.records.push(record);
        let records = Records { start_from: last.as_deref(), store: &mut store };
        let is_good = |index, block: &[u8]| {
            thread::sleep(self.check_time);
            self.wanted.chunks(MIB).nth(index) == Some(block)
        };
        download(&file, &options, mirrors, disk, records, is_good, |_| {})
    }

    /// Runs it to the right file.
    fn finish(&mut self, mirrors: &[Arc<dyn Mirror>], disk: &mut Cursor<Vec<u8>>) -> Outcome {
        let outcome = self.run(mirrors, disk).unwrap();
        assert_eq!(outcome.status, Status::Complete);
        assert!(disk.get_ref() == &self.wanted);
        outcome
    }
}

#[test]
fn a_stuck_download_goes_on_from_what_is_still_on_disk() {
    for (on_disk, written) in [(8 * MIB, 8 * MIB), (4 * MIB, 12 * MIB), (0, 16 * MIB)] {
        let (mut install, mut disk) = Install::stuck_at(8 * MIB);
        disk.get_mut().truncate(on_disk);
        let outcome = install.finish(&[install.honest(FAST)], &mut disk);
        assert_eq!(outcome.bytes_written, [written]);
        assert_eq!(outcome.standings, [Standing::Active]);
    }
}

#[test]
fn a_part_of_a_block_is_kept_and_nobody_is_blamed_if_the_disk_lost_it() {
    for (on_disk, written) in [(15 * MIB + 10, MIB - 10), (15 * MIB, 2 * MIB - 10)] {
        let (mut install, mut disk) = Install::stuck_at(15 * MIB + 10);
        disk.get_mut().truncate(on_disk);
        let outcome = install.finish(&[install.honest(FAST)], &mut disk);
        assert_eq!(outcome.bytes_written, [written]);
        assert_eq!(outcome.standings, [Standing::Active]);
    }
}

#[test]
fn a_complete_file_is_rechecked_and_only_its_missing_end_is_fetched() {
    let (mut install, mut disk) = (Install::new(), Cursor::default());
    let mirrors = [install.honest(FAST)];
    install.finish(&mirrors, &mut disk);
    assert_eq!(install.finish(&mirrors, &mut disk).bytes_written, [0]);
    disk.get_mut().truncate(15 * MIB - 1);
    assert_eq!(install.finish(&mirrors, &mut disk).bytes_written, [2 * MIB]);
}

#[test]
fn a_record_comes_about_once_a_second_and_an_older_one_still_works() {
    let (mut install, mut disk) = (Install::new(), Cursor::default());
    let mirrors = [install.honest(6 * MIB)];
    let started = Instant::now();
    install.finish(&mirrors, &mut disk);
    let most = started.elapsed().as_secs() as usize + 1;
    assert!((most - 1).max(3) <= install.records.len() && install.records.len() <= most);

    install.records.truncate(1);
    let written = install.finish(&[install.honest(FAST)], &mut disk).bytes_written[0];
    assert!(0 < written && written < 16 * MIB);
}

#[test]
fn the_list_of_mirrors_may_grow_or_shrink_between_runs() {
    let (mut install, mut disk) = Install::stuck_at(8 * MIB);
    let liar = Arc::new(Simulated::new(&install.wanted, FAST).corrupted());
    let outcome = install.run(&[liar], &mut disk).unwrap();
    assert_eq!((outcome.status, outcome.standings), (Status::Stuck, vec![Standing::Blamed]));

    let honest = install.honest(FAST);
    let outcome = install.finish(&[honest.clone(), honest.clone(), honest.clone()], &mut disk);
    assert_eq!(outcome.standings, [Standing::Blamed, Standing::Active, Standing::Active]);
    assert_eq!(outcome.bytes_written[0], 0);

    disk.get_mut().clear();
    assert_eq!(install.run(&[], &mut disk).unwrap().status, Status::Stuck);
    let outcome = install.finish(&[honest.clone(), honest], &mut disk);
    assert_eq!(outcome.bytes_written, [0, 16 * MIB]);
}

#[test]
fn a_damaged_record_is_refused_and_nothing_is_stored_over_it() {
    let (mut install, mut disk) = Install::stuck_at(MIB);
    install.records.last_mut().unwrap().pop();
    let stored = install.records.len();
    let error = install.run(&[install.honest(FAST)], &mut disk).unwrap_err();
    assert_eq!(error.to_string(), "the record is damaged");
    assert_eq!(install.records.len(), stored);
}

/// A disk that is full at `room` bytes, and notes where it's read and written.
struct Watched {
    bytes: Cursor<Vec<u8>>,
    room: usize,
    accesses: Vec<Access>,
}

#[derive(PartialEq)]
enum Access {
    Read { at: usize },
    Write,
}

impl Read for Watched {
    fn read(&mut self, buffer: &mut [u8]) -> io::Result<usize> {
        self.accesses.push(Access::Read { at: self.bytes.position() as usize });
        self.bytes.read(buffer)
    }
}

impl Write for Watched {
    fn write(&mut self, bytes: &[u8]) -> io::Result<usize> {
        let left = self.room - self.bytes.position() as usize;
        if left == 0 {
            return Err(io::ErrorKind::StorageFull.into());
        }
        self.accesses.push(Access::Write);
        self.bytes.write(&bytes[..bytes.len().min(left)])
    }

    fn flush(&mut self) -> io::Result<()> {
        Ok(())
    }
}

impl Seek for Watched {
    fn seek(&mut self, to: SeekFrom) -> io::Result<u64> {
        self.bytes.seek(to)
    }
}

impl Disk for Watched {
    fn truncate(&mut self, size: u64) -> io::Result<()> {
        self.bytes.truncate(size)
    }
}

#[test]
fn it_fetches_while_it_rechecks() {
    let (mut install, bytes) = Install::stuck_at(15 * MIB);
    let mut disk = Watched { bytes, room: 16 * MIB, accesses: Vec::new() };
    install.check_time = Duration::from_millis(50);
    assert_eq!(install.run(&[install.honest(MIB)], &mut disk).unwrap().status, Status::Complete);

    let writes_before = |block: usize| {
        let before = disk.accesses.iter().take_while(|&it| *it != Access::Read { at: block * MIB });
        before.filter(|&it| *it == Access::Write).count()
    };
    assert!(writes_before(0) < writes_before(14));
}

#[test]
fn a_download_that_fills_the_disk_still_leaves_a_record() {
    let mut install = Install::new();
    let mirrors = [install.honest(FAST)];
    let mut disk = Watched { bytes: Cursor::default(), room: 8 * MIB, accesses: Vec::new() };
    let error = install.run(&mirrors, &mut disk).unwrap_err();
    assert_eq!(error.downcast::<io::Error>().unwrap().kind(), io::ErrorKind::StorageFull);

    // The record has the write that failed, so that block is lost, and fetched again.
    let outcome = install.finish(&mirrors, &mut disk.bytes);
    assert!(8 * MIB < outcome.bytes_written[0] && outcome.bytes_written[0] < 9 * MIB);
    assert_eq!(outcome.standings, [Standing::Active]);
}

//! A small installer. Each request has a thread that reads it, and one loop talks to the Director
//! and writes the file, so that the writes happen in the order of their receipts.

mod connection;
pub mod simulated;

use std::collections::HashMap;
use std::error::Error;
use std::io::{self, Read, Seek, SeekFrom, Write};
use std::sync::mpsc::sync_channel;
use std::sync::Arc;
use std::time::{Duration, Instant};

use stet_mirror_director::{
    Check, Director, File, MirrorId, Options, Order, Range, Standing, Status, Verdict,
};

use connection::{connect, Event};

const TICK: Duration = Duration::from_millis(50);
const SAVE_INTERVAL: Duration = Duration::from_secs(1);

pub trait Mirror: Send + Sync {
    /// Requests a range. This and the reply's reads have to time out by themselves.
    fn get(&self, range: Range) -> io::Result<Reply>;
}

pub struct Reply {
    pub version: String,
    /// The bytes from the start of the range on.
    pub body: Box<dyn Read>,
}

/// Where the file is written. It may hold an older version.
pub trait Disk: Read + Write + Seek {
    fn truncate(&mut self, size: u64) -> io::Result<()>;
}

impl Disk for std::fs::File {
    fn truncate(&mut self, size: u64) -> io::Result<()> {
        self.set_len(size)
    }
}

impl Disk for io::Cursor<Vec<u8>> {
    fn truncate(&mut self, size: u64) -> io::Result<()> {
        self.get_mut().truncate(size as usize);
        Ok(())
    }
}

/// How a download outlives a restart.
pub struct Records<'a> {
    /// An earlier run's record to resume from. That run has to have stopped, and its mirrors have to
    /// keep their places in the list.
    pub start_from: Option<&'a [u8]>,
    /// Is given a record about once a second, and when the download ends, even in an error.
    pub store: &'a mut dyn FnMut(Vec<u8>),
}

#[derive(Debug)]
pub struct Outcome {
    /// Either complete or stuck.
    pub status: Status,
    pub standings: Vec<Standing>,
    pub bytes_written: Vec<usize>,
}

/// Downloads a file to `disk`. `is_good` checks a block, given its index and its bytes.
pub fn download(
    file: &File,
    options: &Options,
    mirrors: &[Arc<dyn Mirror>],
    disk: &mut impl Disk,
    records: Records,
    is_good: impl Fn(usize, &[u8]) -> bool,
    log: impl FnMut(String),
) -> Result<Outcome, Box<dyn Error>> {
    let mut director = match records.start_from {
        Some(record) => Director::resume(record, file, options)?,
        None => Director::new(file, options)?,
    };
    let ids = (0..mirrors.len() as i64).map(MirrorId);
    for id in ids.clone() {
        let is_known = director.standing(id).is_ok();
        if !is_known {
            director.add_mirror()?;
        }
    }

    let ended = run(&mut director, file, mirrors, disk, records.store, is_good, log);
    let saved = director.save().map(records.store);
    let bytes_written = ended?;
    saved?;

    let status = director.status()?;
    if status == Status::Complete {
        disk.truncate(file.size as u64)?;
    }

    let standings = ids.map(|id| director.standing(id)).collect::<Result<_, _>>()?;
    Ok(Outcome { status, standings, bytes_written })
}

/// Works until the download is complete or stuck, and returns the bytes written from each mirror.
fn run(
    director: &mut Director,
    file: &File,
    mirrors: &[Arc<dyn Mirror>],
    disk: &mut impl Disk,
    store: &mut dyn FnMut(Vec<u8>),
    is_good: impl Fn(usize, &[u8]) -> bool,
    mut log: impl FnMut(String),
) -> Result<Vec<usize>, Box<dyn Error>> {
    let mut bytes_written = vec![0; mirrors.len()];
    let mut connections = HashMap::new();
    let (sender, events) = sync_channel(64);
    let started = Instant::now();
    let mut saved_at = started;

    while director.status()? == Status::Downloading {
        if saved_at.elapsed() >= SAVE_INTERVAL {
            store(director.save()?);
            saved_at = Instant::now();
        }

        for order in director.plan(started.elapsed().into())? {
            match order {
                Order::Fetch { request, range } => match mirrors.get(request.mirror.0 as usize) {
                    Some(mirror) => {
                        let connection = connect(mirror.clone(), request, range, sender.clone());
                        connections.insert(request, connection);
                    }
                    // The record has a mirror that the list no longer does.
                    None => director.stalled(&request, started.elapsed().into())?,
                },
                // The request's receipts will say when to stop reading.
                Order::Shorten { request, end } => {
                    log(format!("mirror {} is slow, and will stop at {end}", request.mirror.0));
                }
                Order::Cancel(request) => drop(connections.remove(&request)),
            }
        }

        // Rechecks fill the time between reports, so that the mirrors don't have to wait for them.
        let report = events.try_recv();
        if report.is_err() {
            if let Some(check) = director.rechecks(1)?.pop() {
                answer(director, &check, file, disk, &is_good, &mut log)?;
                continue;
            }
        }

        let Ok((request, event)) = report.or_else(|_| events.recv_timeout(TICK)) else { continue };
        let now = started.elapsed().into();
        let Event::Chunk { version, start, bytes } = event else {
            connections.remove(&request);
            director.stalled(&request, now)?; // This is ignored if the request was over anyway.
            continue;
        };

        let range = Range { start, end: start + bytes.len() as i64 };
        let receipt = director.received(&request, &version, &range, now)?;
        if !receipt.wants_more {
            connections.remove(&request);
        }

        if let Some(write) = receipt.write {
            let part = &bytes[(write.start - start) as usize..(write.end - start) as usize];
            disk.seek(SeekFrom::Start(write.start as u64))?;
            disk.write_all(part)?;
            bytes_written[request.mirror.0 as usize] += part.len();
        }

        for check in receipt.checks {
            answer(director, &check, file, disk, &is_good, &mut log)?;
        }
    }

    Ok(bytes_written)
}

/// Checks a block as it is on disk. One that lies past the end of the file fails.
fn answer(
    director: &mut Director,
    check: &Check,
    file: &File,
    disk: &mut impl Disk,
    is_good: impl Fn(usize, &[u8]) -> bool,
    mut log: impl FnMut(String),
) -> Result<(), Box<dyn Error>> {
    let index = (check.block.start / file.block_size) as usize;
    let mut block = vec![0; (check.block.end - check.block.start) as usize];
    disk.seek(SeekFrom::Start(check.block.start as u64))?;
    let passed = match disk.read_exact(&mut block) {
        Ok(()) => is_good(index, &block),
        Err(error) if error.kind() == io::ErrorKind::UnexpectedEof => false,
        Err(error) => return Err(error.into()),
    };
    match director.checked(check, passed)? {
        Verdict::Verified | Verdict::Outdated => {}
        verdict => log(format!("block {index} is bad: {verdict:?}")),
    }
    Ok(())
}

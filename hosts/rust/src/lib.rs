//! A small installer. Each request has a thread that reads it, and one loop talks to the Director
//! and writes the file, so that the writes happen in the order of their receipts.

mod connection;
pub mod simulated;

use std::collections::HashMap;
use std::error::Error;
use std::io::{self, Read, Seek, SeekFrom, Write};
use std::sync::mpsc::{sync_channel, Receiver, SyncSender};
use std::sync::Arc;
use std::time::{Duration, Instant};

use stet_mirror_director::stet::Micros;
use stet_mirror_director::{
    Check, Director, File, MirrorId, Options, Order, Range, RequestId, Standing, Status, Verdict,
};

use connection::{connect, Connection, Event};

/// Has `cargo test` run the examples in README.md.
#[cfg(doctest)]
#[doc = include_str!("../../../README.md")]
struct Readme;

const TICK: Duration = Duration::from_millis(50);
const SAVE_INTERVAL: Duration = Duration::from_secs(1);

pub trait Mirror: Send + Sync {
    /// Requests a range. This and the reply's reads have to time out by themselves.
    fn get(&self, range: Range) -> io::Result<Reply>;
}

pub struct Reply {
    pub version: String,
    /// The bytes from the start of the range on.
    pub body: Box<dyn Read>,
}

/// Where the file is written. It may hold an older version.
pub trait Disk: Read + Write + Seek {
    fn truncate(&mut self, size: u64) -> io::Result<()>;
}

impl Disk for std::fs::File {
    fn truncate(&mut self, size: u64) -> io::Result<()> {
        self.set_len(size)
    }
}

impl Disk for io::Cursor<Vec<u8>> {
    fn truncate(&mut self, size: u64) -> io::Result<()> {
        self.get_mut().truncate(size as usize);
        Ok(())
    }
}

/// How a download outlives a restart.
pub struct Records<'a> {
    /// An earlier run's record to resume from. That run has to have stopped, and its mirrors have to
    /// keep their places in the list.
    pub start_from: Option<&'a [u8]>,
    /// Is given a record about once a second, and when the download ends, even in an error.
    pub store: &'a mut dyn FnMut(Vec<u8>),
}

#[derive(Debug)]
pub struct Outcome {
    /// Either complete or stuck.
    pub status: Status,
    pub standings: Vec<Standing>,
    pub bytes_written: Vec<usize>,
}

type Fallible<T> = Result<T, Box<dyn Error>>;

/// Downloads a file to `disk`. `is_good` checks a block, given its index and its bytes.
pub fn download(
    file: &File,
    options: &Options,
    mirrors: &[Arc<dyn Mirror>],
    disk: &mut impl Disk,
    records: Records,
    is_good: impl Fn(usize, &[u8]) -> bool,
    mut log: impl FnMut(String),
) -> Result<Outcome, Box<dyn Error>> {
    let mut director = match records.start_from {
        Some(record) => Director::resume(record, file, options)?,
        None => Director::new(file, options)?,
    };
    let ids = (0..mirrors.len() as i64).map(MirrorId);
    for id in ids.clone() {
        let is_known = director.standing(id).is_ok();
        if !is_known {
            director.add_mirror()?;
        }
    }

    let blocks = Blocks { disk, block_size: file.block_size, is_good: &is_good };
    let ended = Installer::new(&mut director, mirrors, blocks, &mut log).run(records.store);
    let saved = director.save().map(records.store);
    let bytes_written = ended?;
    saved?;

    let status = director.status()?;
    if status == Status::Complete {
        disk.truncate(file.size as u64)?;
    }

    let standings = ids.map(|id| director.standing(id)).collect::<Result<_, _>>()?;
    Ok(Outcome { status, standings, bytes_written })
}

/// One run of a download, which follows the Director's orders and reports what comes of them.
struct Installer<'a> {
    director: &'a mut Director,
    mirrors: &'a [Arc<dyn Mirror>],
    blocks: Blocks<'a>,
    log: &'a mut dyn FnMut(String),
    connections: HashMap<RequestId, Connection>,
    sender: SyncSender<(RequestId, Event)>,
    events: Receiver<(RequestId, Event)>,
    started: Instant,
    bytes_written: Vec<usize>,
}

impl<'a> Installer<'a> {
    fn new(
        director: &'a mut Director,
        mirrors: &'a [Arc<dyn Mirror>],
        blocks: Blocks<'a>,
        log: &'a mut dyn FnMut(String),
    ) -> Self {
        let (sender, events) = sync_channel(64);
        Self {
            director,
            mirrors,
            blocks,
            log,
            connections: HashMap::new(),
            sender,
            events,
            started: Instant::now(),
            bytes_written: vec![0; mirrors.len()],
        }
    }

    /// Works until the download is complete or stuck. Returns the bytes written from each mirror.
    fn run(mut self, store: &mut dyn FnMut(Vec<u8>)) -> Fallible<Vec<usize>> {
        let mut saved_at = self.started;
        while self.director.status()? == Status::Downloading {
            if saved_at.elapsed() >= SAVE_INTERVAL {
                store(self.director.save()?);
                saved_at = Instant::now();
            }

            for order in self.director.plan(self.now())? {
                self.follow(order)?;
            }
            self.report_or_recheck()?;
        }

        Ok(self.bytes_written)
    }

    fn now(&self) -> Micros {
        self.started.elapsed().into()
    }

    fn follow(&mut self, order: Order) -> Fallible<()> {
        match order {
            Order::Fetch { request, range } => match self.mirrors.get(request.mirror.0 as usize) {
                Some(mirror) => {
                    let connection = connect(mirror.clone(), request, range, self.sender.clone());
                    self.connections.insert(request, connection);
                }
                // The record has a mirror that the list no longer does.
                None => self.director.stalled(&request, self.now())?,
            },
            // The request's receipts will say when to stop reading.
            Order::Shorten { request, end } => {
                (self.log)(format!("mirror {} is slow, and will stop at {end}", request.mirror.0));
            }
            Order::Cancel(request) => drop(self.connections.remove(&request)),
        }
        Ok(())
    }

    /// Reports the next event, and waits a tick for one at most. Rechecks fill the time between
    /// events, so that the mirrors don't have to wait for them.
    fn report_or_recheck(&mut self) -> Fallible<()> {
        if let Ok((request, event)) = self.events.try_recv() {
            self.report(request, event)
        } else if let Some(check) = self.director.rechecks(1)?.pop() {
            self.answer(&check)
        } else if let Ok((request, event)) = self.events.recv_timeout(TICK) {
            self.report(request, event)
        } else {
            Ok(())
        }
    }

    fn report(&mut self, request: RequestId, event: Event) -> Fallible<()> {
        match event {
            Event::Chunk { version, start, bytes } => {
                self.receive(request, &version, start, &bytes)
            }
            Event::Ended => {
                self.connections.remove(&request);
                // This is ignored if the request was over anyway.
                Ok(self.director.stalled(&request, self.now())?)
            }
        }
    }

    /// Reports some bytes, and does what their receipt says: the write first, and then the checks.
    fn receive(
        &mut self,
        request: RequestId,
        version: &str,
        start: i64,
        bytes: &[u8],
    ) -> Fallible<()> {
        let range = Range { start, end: start + bytes.len() as i64 };
        let receipt = self.director.received(&request, version, &range, self.now())?;
        if !receipt.wants_more {
            self.connections.remove(&request);
        }

        if let Some(write) = receipt.write {
            let part = &bytes[(write.start - start) as usize..(write.end - start) as usize];
            self.blocks.write(write.start, part)?;
            self.bytes_written[request.mirror.0 as usize] += part.len();
        }

        receipt.checks.iter().try_for_each(|check| self.answer(check))
    }

    fn answer(&mut self, check: &Check) -> Fallible<()> {
        let passed = self.blocks.passes(check.block)?;
        let index = self.blocks.index_of(check.block);
        match self.director.checked(check, passed)? {
            Verdict::Verified | Verdict::Outdated => {}
            verdict => (self.log)(format!("block {index} is bad: {verdict:?}")),
        }
        Ok(())
    }
}

/// The file on disk, and the way to check its blocks.
struct Blocks<'a> {
    disk: &'a mut dyn Disk,
    block_size: i64,
    is_good: &'a dyn Fn(usize, &[u8]) -> bool,
}

impl Blocks<'_> {
    fn index_of(&self, block: Range) -> usize {
        (block.start / self.block_size) as usize
    }

    fn write(&mut self, start: i64, bytes: &[u8]) -> io::Result<()> {
        self.disk.seek(SeekFrom::Start(start as u64))?;
        self.disk.write_all(bytes)
    }

    /// Checks a block as it is on disk. One that lies past the end of the file fails.
    fn passes(&mut self, block: Range) -> io::Result<bool> {
        let mut bytes = vec![0; (block.end - block.start) as usize];
        self.disk.seek(SeekFrom::Start(block.start as u64))?;
        match self.disk.read_exact(&mut bytes) {
            Ok(()) => Ok((self.is_good)(self.index_of(block), &bytes)),
            Err(error) if error.kind() == io::ErrorKind::UnexpectedEof => Ok(false),
            Err(error) => Err(error),
        }
    }
}

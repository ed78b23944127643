//! Reads a request on a thread of its own, and sends what arrives to the installer's loop.

use std::sync::atomic::{AtomicBool, Ordering};
use std::sync::mpsc::SyncSender;
use std::sync::Arc;
use std::thread;

use stet_mirror_director::{Range, RequestId};

use crate::{Mirror, Reply};

const CHUNK_SIZE: usize = 16 * 1024;

pub enum Event {
    Chunk { version: String, start: i64, bytes: Vec<u8> },
    Ended,
}

/// Dropping this stops the thread that's reading a request.
pub struct Connection(Arc<AtomicBool>);

impl Drop for Connection {
    fn drop(&mut self) {
        self.0.store(true, Ordering::Relaxed);
    }
}

/// Dropping this reports the end of a request, even if its thread has panicked.
struct Reporter {
    request: RequestId,
    events: SyncSender<(RequestId, Event)>,
}

impl Reporter {
    fn send(&self, event: Event) {
        // This only fails once the download is over.
        let _ = self.events.send((self.request, event));
    }
}

impl Drop for Reporter {
    fn drop(&mut self) {
        self.send(Event::Ended);
    }
}

pub fn connect(
    mirror: Arc<dyn Mirror>,
    request: RequestId,
    range: Range,
    events: SyncSender<(RequestId, Event)>,
) -> Connection {
    let is_closed = Arc::new(AtomicBool::new(false));
    let connection = Connection(is_closed.clone());
    thread::spawn(move || {
        // An error is reported as an early end.
        let reporter = Reporter { request, events };
        if let Ok(Reply { version, mut body }) = mirror.get(range) {
            // The label goes first, since no bytes may follow.
            let mut start = range.start;
            reporter.send(Event::Chunk { version: version.clone(), start, bytes: Vec::new() });
            while !is_closed.load(Ordering::Relaxed) && start < range.end {
                let mut bytes = vec![0; CHUNK_SIZE];
                let Ok(size @ 1..) = body.read(&mut bytes) else { break };
                bytes.truncate(size);
                reporter.send(Event::Chunk { version: version.clone(), start, bytes });
                start += size as i64;
            }
        }
    });
    connection
}

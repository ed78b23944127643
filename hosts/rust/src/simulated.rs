//! Mirrors that live in memory, for the demo and the tests.

use std::io::{self, Read};
use std::thread;
use std::time::Duration;

use stet_mirror_director::Range;

use crate::{Mirror, Reply};

#[derive(Clone)]
pub struct Simulated {
    pub version: &'static str,
    pub content: Vec<u8>,
    pub bytes_per_second: usize,
    /// It drops each connection after this many bytes.
    pub drops_after: usize,
}

impl Simulated {
    /// An honest mirror of version "v1".
    pub fn new(content: &[u8], bytes_per_second: usize) -> Self {
        Self { version: "v1", content: content.into(), bytes_per_second, drops_after: usize::MAX }
    }

    /// The same mirror, with a wrong byte in every thousand.
    pub fn corrupted(mut self) -> Self {
        self.content.iter_mut().step_by(1000).for_each(|byte| *byte ^= 1);
        self
    }
}

impl Mirror for Simulated {
    fn get(&self, range: Range) -> io::Result<Reply> {
        let asked = &self.content[range.start as usize..range.end as usize];
        let bytes = io::Cursor::new(asked[..asked.len().min(self.drops_after)].to_vec());
        let body = Paced { bytes, bytes_per_second: self.bytes_per_second };
        Ok(Reply { version: self.version.into(), body: Box::new(body) })
    }
}

struct Paced {
    bytes: io::Cursor<Vec<u8>>,
    bytes_per_second: usize,
}

impl Read for Paced {
    fn read(&mut self, buffer: &mut [u8]) -> io::Result<usize> {
        let limit = buffer.len().min(self.bytes_per_second.div_ceil(50));
        let size = self.bytes.read(&mut buffer[..limit])?;
        thread::sleep(Duration::from_secs_f64(size as f64 / self.bytes_per_second as f64));
        Ok(size)
    }
}

/// Content in which no two blocks are alike.
pub fn content(size: usize) -> Vec<u8> {
    (0..size as u64).map(|i| (i.wrapping_mul(0x9e37_79b9_7f4a_7c15) >> 56) as u8).collect()
}

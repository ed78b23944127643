//! Downloads 16 MiB from five simulated mirrors, and says what became of each.

use std::error::Error;
use std::io::Cursor;
use std::sync::Arc;

use installer::simulated::{content, Simulated};
use installer::{download, Mirror, Records};
use stet_mirror_director::{File, Options};

const BLOCK_SIZE: usize = 1 << 20;

fn main() -> Result<(), Box<dyn Error>> {
    let wanted = content(16 << 20);
    let (names, mirrors): (Vec<_>, Vec<_>) = [
        ("fast", Simulated::new(&wanted, 8 << 20)),
        ("lying", Simulated::new(&wanted, 2 << 20).corrupted()),
        ("stale", Simulated { version: "v0", ..Simulated::new(&wanted, 8 << 20) }),
        ("flaky", Simulated { drops_after: 100_000, ..Simulated::new(&wanted, 1 << 20) }),
        ("slow", Simulated::new(&wanted, 20_000)),
    ]
    .into_iter()
    .map(|(name, mirror)| (name, Arc::new(mirror) as Arc<dyn Mirror>))
    .unzip();

    // A real installer would compare a hash with the one in its signed manifest.
    let is_good = |index, block: &[u8]| wanted.chunks(BLOCK_SIZE).nth(index) == Some(block);
    let file =
        File { size: wanted.len() as i64, block_size: BLOCK_SIZE as i64, version: "v1".into() };
    let mut disk = Cursor::new(Vec::new());
    let log = |line| println!("{line}");

    // A real installer would store each record, and start from the last one after a restart.
    let mut store = |record: Vec<u8>| println!("a record of {} bytes", record.len());
    let records = Records { start_from: None, store: &mut store };
    let options = Options::with_defaults();
    let outcome = download(&file, &options, &mirrors, &mut disk, records, is_good, log)?;

    for (id, name) in names.iter().enumerate() {
        let (bytes, standing) = (outcome.bytes_written[id], &outcome.standings[id]);
        println!("mirror {id} ({name}): {bytes} bytes, {standing:?}");
    }
    println!("{:?}", outcome.status);
    assert!(disk.into_inner() == wanted);
    Ok(())
}

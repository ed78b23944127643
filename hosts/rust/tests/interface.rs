//! Pins the messages and the record bytes that a Rust caller sees.

use stet_mirror_director::stet::Micros;
use stet_mirror_director::{Director, File, MirrorId, Options, Order, Range, RequestId, Verdict};

/// The Stet test "a record that the first version wrote still opens" has the same bytes.
const FIRST_VERSION_RECORD: &str = "869c26718338affac078c7a9fd02a102fb58888e0000a102241ff461\
                                    18fa000160837a05e6e8fcfa1864427631199001c6b91071";

fn file(version: &str) -> File {
    File { size: 400, block_size: 100, version: version.into() }
}

/// A download whose one mirror has been asked for the whole file.
fn started() -> (Director, RequestId) {
    let mut director = Director::new(&file("v1"), &Options::with_defaults()).unwrap();
    director.add_mirror().unwrap();
    let [Order::Fetch { request, range }] = director.plan(Micros(0)).unwrap()[..] else { panic!() };
    assert_eq!(range, Range { start: 0, end: 400 });
    (director, request)
}

#[test]
fn refusals_say_why_and_leave_the_record_that_the_first_version_wrote() {
    let (mut director, request) = started();
    assert_eq!(director.standing(MirrorId(2)).unwrap_err().to_string(), "there's no mirror 2");
    let error = director.received(&request, "v1", &Range { start: 1, end: 9 }, Micros(0));
    assert_eq!(
        error.unwrap_err().to_string(),
        "the range skips byte 0, which the request needs next"
    );

    let receipt = director.received(&request, "v1", &Range { start: 0, end: 250 }, Micros(0));
    assert_eq!(director.checked(&receipt.unwrap().checks[0], true).unwrap(), Verdict::Verified);
    let record = director.save().unwrap();
    let hex: String = record.iter().map(|byte| format!("{byte:02x}")).collect();
    assert_eq!(hex, FIRST_VERSION_RECORD);

    let error = Director::resume(&record, &file("v2"), &Options::with_defaults()).unwrap_err();
    assert_eq!(error.to_string(), "the record is for another file");
}

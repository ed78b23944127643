// Turns a schedule into a record, and a record back into a schedule.

part of schedule

// Resumes from a record, with no request open and nothing known of any mirror's pace.
pub fn Schedule.resume(record: Record, ledger: Ledger, options: Options) -> Schedule {
  proved require record.is_sound() and ledger.file == record.file and ledger.kept == record.kept
  proved require every byte in 0..ledger.file.size {
    ledger.missing.has(byte) or ledger.kept.has(byte)
  }

  claim result.accounts_for(ledger) and result.is_resumed_from(record)

  var mirrors = List<Mirror>()
  for i, saved in record.mirrors {
    invariant mirrors.size == i and every k, mirror in mirrors {
      Int(mirror.id) == k
        and mirror.job is none
        and mirror.standing == if record.mirrors[k].is_blamed { Standing.blamed } else { :active }
        and mirror.is_suspect == record.mirrors[k].is_suspect
    }

    standing: Standing = if saved.is_blamed { :blamed } else { :active }
    mirrors.push(Mirror { id: MirrorId(i), standing, is_suspect: saved.is_suspect })
  }

  Schedule {
    file: record.file,
    options,
    mirrors,
    unassigned: ledger.missing.without(record.refetches),
    refetches: record.refetches,
    next_request: record.next_request,
  }
}

// Records the download as it would be if every mirror's job were released.
pub fn Schedule.record(self, ledger: Ledger) -> Record {
  proved require @accounts_for(ledger)
  claim result.is_sound() and @is_saved_as(result, ledger)

  var refetches = @refetches
  for at, mirror in @mirrors {
    invariant @file.is_whole_blocks(refetches)
    invariant every byte: Int {
      refetches.has(byte)
        == (@refetches.has(byte) or any i in 0..at {
          @mirrors[i].job is some(job)
            and job.is_single_source
            and @file.block_start(job.remaining.start) <= byte < job.remaining.end
        })
    }

    if mirror.job is some(job) and job.is_single_source {
      refetches.add(job.unfinished_blocks(@file))
    }
  }

  Record {
    file: @file,
    kept: ByteSet.of(@file.whole()).without(ledger.missing).without(refetches),
    refetches,
    mirrors: @mirrors.map(mirror => SavedMirror {
      is_blamed: mirror.standing is :blamed,
      is_suspect: mirror.is_suspect,
    }),
    next_request: @next_request,
    next_check: ledger.next_check,
  }
}

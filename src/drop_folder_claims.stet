// What's proved about the check of one program. The claims are grouped by the rule that they
// uphold, and the numbers are those of NOTES.md. The terms that they use are defined after them.
//
// A program goes into the holding folder by `leases.rename`, and out by `leases.rename_new`. The
// claims name those, and not the system's calls, because `twins.make` moves new folders too.
part of drop_folder

// `earlier` is how the program looked a second or more ago. `is_fresh` says that it changed so
// lately that more of it may be on its way.
pub fn settle(top: Folder, in_shop: Shop, name: Str, earlier: Version?, is_fresh: Bool) -> Outcome {
  proved require not name.starts_with("rejected/")

  // --- Rule 6: a program ends up accepted or rejected ---

  // A check that doesn't fail leaves its program accepted or rejected, unless there's no program or
  // it has to wait.
  claim if succeeds and result is :accepted(_) { has_saved_crowning(name) }
  claim if succeeds and result is :rejected(moved_to) { has_moved_with_reasons(name, moved_to) }
  claim if succeeds {
    match result {
      :accepted(_) | :rejected(_) => true
      :nothing_to_do => has_kept_crowning(in_shop, name) or look(_, name) returned :nothing
      :not_a_file => look(_, name) returned :special
      :leased(file) => look(_, file) returned :leased or leases.is_leased(_, file) returned true
      :not_ready => may_be_half_written(name, is_fresh)
        or has_rested(_, name, earlier) returned false
        or has_changed_meanwhile(name)
    }
  }

  // It only fails if a file call does.
  claim if fails {
    look failed _
      or Folder.is_open_for_writing failed _
      or Folder.exists failed _
      or twins.make failed _
      or Folder.save failed _
      or Folder.remove failed _
      or Folder.sync failed _
      or leases.rename failed _
      or leases.rename_new failed _
  }

  // --- Rule 6: it never has both kinds of file ---

  // A program is never left with both crowning values and reasons beside it, whoever put them
  // there. That holds even if the check fails, unless the crowning file can't be removed.
  claim has_no_reasons(name)
    or withdraw_crowning(_, name) returned _
    or (fails and withdraw_crowning(_, name) failed _)

  // Old reasons are gone before the program gets a new file of either kind, and so before it moves.
  claim before Folder.save(_, _, _) { has_no_reasons(name) }

  // Nor does it come upon another's crowning file in the rejected folder, which would seem to
  // approve it.
  claim before leases.rename_new(_, _, to) {
    if to.starts_with("rejected/") { is_gone(names.crowning_file(to)) }
  }

  // --- Rules 1 to 4: only a program that passes has a crowning file ---

  // One file is saved at most, so never both kinds. It's the reasons, or else the very text that
  // the check of this program's bytes gave as its crowning.
  claim Folder.save.calls.size <= 1
  claim before Folder.save(_, path, data) {
    path.ends_with(names.reasons_suffix)
      or (path == names.crowning_file(name) and is_crowning_for(in_shop, name, data))
  }

  // Old crowning values are withdrawn, unless they're found to be right. If the check fails, that's
  // at least tried.
  claim if succeeds {
    has_kept_crowning(in_shop, name) or withdraw_crowning(_, name) returned _
  }

  claim if fails { withdraw_crowning(_, name) called }

  // --- Rule 7: a rejected program has its own reasons, and keeps them ---

  // Reasons are only saved for a program that fails, and they're that program's own.
  claim before Folder.save(_, path, data) {
    path == names.crowning_file(name)
      or (last look(_, at) returned found
        and at == name
        and is_reasons_for(in_shop, name, found, data))
  }

  // So a program that passes isn't moved. Its reasons are saved first, a look after that found the
  // very version that they're about, and they haven't been removed since.
  claim before leases.rename {
    last look(_, at) returned found
      and at == name
      and any Folder.save(_, path, data) returned _ {
        path.starts_with("rejected/") and is_reasons_for(in_shop, name, found, data)
      }
      and after Folder.save returned _ { look called and Folder.remove never called }
  }

  // What enters the rejected folder is the very version that the reasons beside it are about. It
  // was last looked at where nobody could save over it.
  claim before leases.rename_new(_, from, to) {
    if to.starts_with("rejected/") {
      last look(_, at) returned found
        and at == from
        and any Folder.save(_, path, data) returned _ {
          path == names.reasons_file(to) and is_reasons_for(in_shop, name, found, data)
        }
        and after Folder.save returned _ { Folder.remove never called }
    }
  }

  // Nor could anyone write into it: it had no known writer before that look began.
  claim before look(_, at) { at == name or looks.has_no_known_writer(at) }

  // No other program loses its reasons. They're only replaced or removed where there's no program,
  // and those at this name only if there is one.
  claim before Folder.save(_, path, _) {
    path == names.crowning_file(name) or has_just_found_no_program_for(path)
  }

  claim before Folder.remove(_, path) {
    path == names.crowning_file(name)
      or has_just_found_no_program_for(path)
      or (path == names.reasons_file(name)
        and any look(_, at) returned found { at == name and found is :contents(_) | :oversized })
  }

  // --- Rule 8: no program is lost, overwritten or left out of sight ---

  // A program only leaves its place for a free name in the holding folder, and only once its
  // crowning file is withdrawn. The only other move takes it out again.
  claim leases.rename.calls.size <= 1 and leases.rename_new.calls.size <= 1
  claim before leases.rename(_, from, to) {
    from == name
      and withdraw_crowning(_, name) returned _
      and names.is_in_holding(to)
      and Folder.exists(_, to) returned false
  }

  claim before leases.rename_new(_, from) {
    names.is_in_holding(from) and leases.rename(_, name, from) returned _
  }

  // A program that has to wait isn't left in the holding folder, or in the rejected one.
  claim if succeeds and result is not :rejected(_) {
    after leases.rename(_, _, held) returned _ { leases.rename_new(_, held) returned _ }
  }

  claim if succeeds and result is not :rejected(_) {
    every leases.rename_new(_, _, to) returned _ { not to.starts_with("rejected/") }
  }

  // Nothing else is removed, and nothing is changed by another route.
  claim before Folder.remove(_, path) {
    path == names.crowning_file(name) or path.ends_with(names.reasons_suffix)
  }

  claim never uses files except [
    files.read,
    Folder.save,
    Folder.remove,
    Folder.sync,
    leases.rename,
    leases.rename_new,
    twins.make,
  ]

  // Each change is on the disk before the next is made, so a power cut can't reorder them. That
  // goes for new folders too, so these name the system's calls.
  claim before Folder.save(durable: is_durable) { is_durable }
  claim before Folder.remove(durable: is_durable) { is_durable }
  claim before Folder.rename(durable: is_durable) { is_durable }
  claim before Folder.rename_new(durable: is_durable) { is_durable }
  claim before Folder.make_folders(durable: is_durable) { is_durable }

  // --- Rule 10: a program that's still changing is left where it is ---

  // No program is given a file, and so none is moved, without asking whether it's being written.
  claim before Folder.save { looks.has_no_known_writer(name) }

  // Nor unless it's still the earlier version once it has been read, and again just before a move.
  claim before Folder.save { looks.is_seen_as(name, earlier) }
  claim before leases.rename { looks.is_seen_as(name, earlier) }

  accept_or_reject(top, in_shop, name, earlier, is_fresh)
}

spec fn has_saved_crowning(name: Str) -> Bool {
  Folder.save(_, names.crowning_file(name)) returned _
    and after Folder.save returned _ { Folder.remove never called }
}

// It was moved there, and the reasons that were saved for it are still there.
spec fn has_moved_with_reasons(name: Str, target: Str) -> Bool {
  target.starts_with("rejected/")
    and any leases.rename(_, from, held) returned _ {
      from == name and leases.rename_new(_, held, target) returned _
    }
    and after Folder.save returned _ { Folder.remove never called }
}

spec fn has_kept_crowning(in_shop: Shop, name: Str) -> Bool {
  Folder.remove(_, names.crowning_file(name)) never called
    and any leases.read(_, path) returned data {
      path == names.crowning_file(name) and is_crowning_for(in_shop, name, data)
    }
}

spec fn may_be_half_written(name: Str, is_fresh: Bool) -> Bool {
  look(_, name) returned :being_written
    or (is_fresh
      and reports.report_on returned :reasons(_, is_broken_json: true)
      and any Folder.is_open_for_writing(_, path) returned is_open {
        path == name and is_open != false
      })
}

// A second look, at wherever the program was by then, found something else. Or it had gone, or
// been opened for writing.
spec fn has_changed_meanwhile(name: Str) -> Bool {
  leases.rename(_, name) failed io.Error { reason: :missing, .. }
    or any leases.rename(_, from, held) returned _ {
      from == name and Folder.is_open_for_writing(_, held) returned some(true)
    }
    or (last look(_, place) returned now
      and (leases.rename(_, name, place) returned _
        or (place == name and leases.rename never called))
      and any look(_, at) returned at_first { at == name and at_first != now })
}

spec fn has_no_reasons(name: Str) -> Bool {
  not names.has_room_for_reasons(name) or is_gone(names.reasons_file(name))
}

spec fn is_gone(path: Str) -> Bool {
  Folder.exists(_, path) returned false or Folder.remove(_, path) returned _
}

spec fn is_crowning_for(in_shop: Shop, name: Str, data: [u8]) -> Bool {
  any reports.report_on(checked_in, checked) returned report {
    identical(checked_in, in_shop)
      and any leases.read(_, path) returned contents { path == name and contents == checked }
      and report is :crowning(text, _)
      and data == text.bytes
  }
}

// Whether what was found fails its check, and `data` is the text that says why.
spec fn is_reasons_for(in_shop: Shop, name: Str, found: Found, data: [u8]) -> Bool {
  match found {
    :nothing | :special | :leased | :being_written => false
    :oversized => data == too_large_reasons().bytes
    :contents(_) if not names.has_room_for_crowning(name) => data == long_name_reasons().bytes
    :contents(contents) => any reports.report_on(checked_in, checked) returned report {
      identical(checked_in, in_shop)
        and checked == contents
        and report is :reasons(text, _)
        and data == text.bytes
    }
  }
}

spec fn has_just_found_no_program_for(reasons: Str) -> Bool {
  last Folder.exists(_, program) returned false and reasons == names.reasons_file(program)
}

// Brings the files of one program into line with its verdict. The files are the only state, and the
// changes are made in an order that's safe to cut short and to start again.
//
// The way in is `settle`, in drop_folder_claims.stet, which has all that's proved about this code.
part drop_folder_claims

import io { Folder }
import ./free_names
import ./holding
import ./leases
import ./looks { Found, has_rested, look }
import ./names
import ./reports { Report }
import ./shop { Shop }
import ./sidecars { withdraw_crowning }
import ./twins
import ./versions { Version }

pub type Outcome =
  | accepted(is_limited: Bool)
  | rejected(moved_to: Text)
  | nothing_to_do
  | not_ready
  | leased(file: Text)
  | not_a_file

// This is the body of `settle`, which says what the parameters are.
fn accept_or_reject(
  top: Folder,
  in_shop: Shop,
  name: Str,
  earlier: Version?,
  is_fresh: Bool,
) -> Outcome {
  found = look(top, name) catch e {
    withdraw_crowning(top, name)
    fail e
  }

  report: Report = match found {
    :nothing => return leave(top, name, :nothing_to_do)
    :special => return leave(top, name, :not_a_file)
    :leased => return leave(top, name, :leased(name))
    :being_written => return leave(top, name, :not_ready)
    :oversized => :reasons(too_large_reasons(), is_broken_json: false)
    :contents(_) if not names.has_room_for_crowning(name) =>
      :reasons(long_name_reasons(), is_broken_json: false)
    :contents(contents) => reports.report_on(in_shop, contents)
  }

  if not has_rested(top, name, earlier) { return leave(top, name, :not_ready) }

  match report {
    :crowning(text, is_limited) => accept(top, name, text, is_limited)
    :reasons(text, is_broken_json) => {
      withdraw_crowning(top, name)

      // The system can't always tell whether another user's file is open. Half a file is never
      // valid JSON, so only a broken one has to be given time.
      if is_broken_json and is_fresh and leases.is_open_for_writing(top, name) != false {
        return :not_ready
      }

      reject(top, name, found, earlier, text)
    }
  }
}

fn too_large_reasons() -> Text {
  reports.refusal("It's larger than {looks.max_program_mib} MiB.")
}

fn long_name_reasons() -> Text {
  reports.refusal("Its name is too long to name a crowning file after.")
}

fn leave(top: Folder, name: Str, outcome: Outcome) -> Outcome {
  withdraw_crowning(top, name)
  outcome
}

fn accept(top: Folder, name: Str, crowning: Str, is_limited: Bool) -> Outcome {
  had_it = sidecars.has_crowning_text(top, name, crowning)

  // Old values mustn't stay if a later step fails.
  if not had_it { withdraw_crowning(top, name) }
  sidecars.remove_old_reasons(top, name) catch e {
    withdraw_crowning(top, name)
    fail e
  }

  if had_it { return :nothing_to_do }

  // There are reasons with no program beside them if this one was moved back from the rejected
  // folder, or if its rejection was cut short.
  sidecars.remove_stray_reasons(top, free_names.find(top, names.in_rejected(name)))
  top.save(names.crowning_file(name), crowning)
  :accepted(is_limited)
}

fn reject(top: Folder, name: Str, checked: Found, earlier: Version?, reasons: Str) -> Outcome {
  // Once the program has gone, they'd be left alone for good.
  sidecars.remove_old_reasons(top, name)

  // A run that was killed may have removed the crowning file, and not synced that.
  folder = names.folder_of(name)
  top.sync(folder)

  held = holding.make_room_for(top, name)
  target = free_names.find(top, names.in_rejected(name))
  reasons_file = names.reasons_file(target)
  twins.make(top, names.folder_of(target), folder)

  // A save opens the file that it replaces, and would wait for it.
  if leases.is_leased(top, reasons_file) { return :leased(reasons_file) }
  top.save(reasons_file, reasons)
  is_unchanged = look(top, name) == checked and has_rested(top, name, earlier)
  if is_unchanged and holding.move_if_unchanged(top, name, checked, held, target) {
    return :rejected(target)
  }

  sidecars.remove_stray_reasons(top, target)
  :not_ready
}

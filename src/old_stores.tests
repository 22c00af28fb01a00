// Opens a store that an earlier build wrote. A change to the files' format or to `words.term` would
// pass any test that reads only what the same build has written.
import shlex
import server/scenarios {
  CommandResult, check_all_or_nothing, read_file_bytes, run_command, write_file,
}
import ./helpers { output, with_no_store }

const oldest_files = embed "golden/store-1/"
const undivided_files = embed "golden/store-2/"
const divided_files = embed "golden/store-3/"
const files_without_ends = embed "golden/store-4/"
const files_with_ends = embed "golden/store-5/"
const files_listing_accents = embed "golden/store-6/"
const files_ignoring_accents = embed "golden/store-7/"
const files_with_soft_hyphens = embed "golden/store-8/"
const type_case: [u8] = embed "golden/type-case.scan"

// Runs a scene where s is one of the golden stores, just as it was left.
fn with_golden(files: [(Str, [u8])], scene: fn()) {
  with_no_store(() => {
    for (name, contents) in files { write_file("s/{name}", contents) }
    scene()
  })
}

// Runs a scene twice: on a golden store as it was left, and on that store once it's merged.
fn with_golden_merged_or_not(files: [(Str, [u8])], scene: fn()) {
  is_merged = each(false, true)
  with_golden(files, () => {
    if is_merged { _ = output("merge s") }
    scene()
  })
}

test "the oldest store is sound, and holds what it did" with scenarios {
  with_golden(oldest_files, () => {
    expect output("check s")
      == "sound: 3 pages, 1,241 guesses, 3 segments, 2 unmerged corrections\n"
  })
}

test "an old store's scans and corrections are found" with scenarios {
  with_golden_merged_or_not(oldest_files, () => {
    expect output("search s harvest fair") == "190\t1923-09 p1\tline 1\n160\t1923-10 p1\tline 2\n"
    expect output("search s fair sunday next") == "260\t1923-10 p1\tline 2\n"
    for phrase in ["tickets £5 or 2/6 at St. Mary’s Fête!", "TICKETS 5 or 2/6 at st mary's fête"] {
      expect output("search s {shlex.join([phrase])}") == "560\t1923-09 p1\tline 4\n"
    }

    for hidden in ["pair", "saturday", "the"] { expect output("search s {hidden}") == "" }
  })
}

test "an old store takes new pages and corrections" with scenarios {
  with_golden_merged_or_not(oldest_files, () => {
    _ = output("add s -", "page 1923-11 p1\nline 1\npath 10 0 harvest 8 supper 15")
    _ = output("correct s '1923-10 p1' 2 8 supper 14")
    expect output("search s harvest supper") == "180\t1923-10 p1\tline 2\n20\t1923-11 p1\tline 1\n"
    expect output("search s supper sunday") == "200\t1923-10 p1\tline 2\n"
  })
}

test "every word in an old store is found as it was printed" with scenarios {
  with_golden_merged_or_not(oldest_files, () => {
    paths = type_case.utf8_lossy().lines().filter(row => row.starts_with("path"))
    expect paths.size == 49
    for at, path in paths {
      fields = path.words().list()
      printed = List.filled_by((fields.size - 3) / 2, i => fields[3 + 2 * i])
      word_count = printed.size + printed.count(word => word == "a–b" or word == "a—b")
      expect output("search s -- {shlex.join(printed)}")
        == "{word_count}\ttype-case\tline {at + 1}\n"
    }

    _ = output("init new")
    _ = output("add new -", type_case)

    // The old build didn't keep these closing hyphens.
    var shown = output("show s type-case")
    for before in ["13 - 14\npath 1 14", "4 ¬ 5\npath 1 5", "13 \u{2010} 14\npath 1 14"] {
      shown = shown.replace("{before} a ", "{before} a- ")
    }

    expect output("show new type-case") == shown
  })
}

test "the words beside a dash are found in an old store, with or without a merge" with scenarios {
  files = if each(false, true) { divided_files } else { undivided_files }
  with_golden_merged_or_not(files, () => {
    for (phrase, score, line) in [
      ("harvest fair", 180, 1),
      ("on", 90, 1),
      ("in", 60, 1),
      ("FAIR.—On Saturday", 270, 1),
      ("whist", 70, 2),
      ("whist drive tonight", 210, 2),
      ("thursday", 100, 3),
    ] {
      expect output("search s {phrase}") == "{score}\tp1\tline {line}\n"
    }

    for phrase in ["fair in", "annual drive", "bazaar"] { expect output("search s {phrase}") == "" }
  })
}

test "an old store's lines run as far as the guesses that it holds, hidden or not" with scenarios {
  with_golden_merged_or_not(oldest_files, () => {
    expect output("show s '1923-09 p1'").contains("line 1\n# from 0 to 17\npath 90 4 harvest 12\n")
  })
}

test "a merge with nothing to fold brings an old store up to date, once" with scenarios {
  files = if each(false, true) { files_with_ends } else { files_without_ends }
  with_golden(files, () => {
    shown = output("show s p1")
    for _ in 0..2 {
      _ = output("merge s")
      expect read_file_bytes("s/segment-2") is none and read_file_bytes("s/segment-3") is not none
      expect output("show s p1") == shown
    }
  })
}

test "phrases cross an old store's lines, with or without a merge" with scenarios {
  is_merged = each(false, true)
  with_golden(files_without_ends, () => {
    _ = output("erase s p1 4 5 8")
    if is_merged { _ = output("merge s") }

    expect output("search s harvest fair") == "170\tp1\tlines 1-2\n"
    expect output("search s week tea") == ""

    // The word that stood between these was erased and merged away by the old build.
    expect output("search s next week") == "130\tp1\tlines 3-4\n"
  })
}

test "none of an old store's guesses is broken, until it's corrected" with scenarios {
  with_golden_merged_or_not(files_without_ends, () => {
    expect output("search s saturday") == "" and output("search s '&'") == ""
    expect output("search s '&-'") == "60\tp1\tline 4\n"
    _ = output("correct s p1 2 10 Satur- 16")
    expect output("search s saturday") == "70\tp1\tlines 2-3\n"
  })
}

test "a store that kept its line ends and closing hyphens still has them" with scenarios {
  with_golden(files_with_ends, () => {
    expect output("search s harvest fair on saturday") == "320\tp1\tlines 1-3\n"
    expect output("search s next week") == ""
  })
}

test "an old store's words are found whatever their accents, with or without a merge"
    with scenarios {
  files = if each(false, true) { files_ignoring_accents } else { files_listing_accents }
  is_merged = each(false, true)
  with_golden(files, () => {
    shown = output("show s p1")
    if is_merged { _ = output("merge s") }

    expect output("show s p1") == shown and shown.contains("path 90 7 fête 12\npath 60 7 fete 12\n")
    for (phrases, found) in [
      (["fete", "fête", "fète"], "90\tp1\tline 1\n"),
      (["senor", "señor", "sénor"], "90\tp1\tline 1\n"),
      (["bronte", "bröntë", "brontë"], "70\tp1\tlines 1-2\n"),
      (["zoe’s", "zoë’s", "zöe’s"], "70\tp1\tline 2\n"),
    ] {
      for phrase in phrases { expect output("search s {phrase}") == found }
    }
  })
}

test "a phrase with soft hyphens still finds what it did in an old store" with scenarios {
  with_golden_merged_or_not(files_with_soft_hyphens, () => {
    // Each ~ stands for a soft hyphen.
    for (phrase, found) in [
      ("har~", "90\tp1\tline 1"),
      ("har~.", "90\tp1\tline 1"),
      ("--same-line the har~", "180\tp1\tline 1"),
      ("har~ vest fair fe~ te on~ satur", "540\tp1\tlines 1-3"),
      ("saturday~ at", "120\tp1\tlines 3-4"),
      ("day~ at whist~ drive soon~ sup¬", "330\tp1\tlines 4-5"),
      ("whist~drive", "50\tp1\tlines 4-5"),
      ("per to~", "140\tp1\tlines 6-7"),
    ] {
      expect output("search s {phrase.replace("~", "\u{ad}")}") == "{found}\n"
    }
  })
}

test "an old guess that ends in a soft hyphen is found without it, but isn't joined"
    with scenarios {
  with_golden_merged_or_not(files_with_soft_hyphens, () => {
    hyphen = each("", "-", "¬", "\u{ad}")
    expect output("search s har{hyphen} vest fair fete") == ""
    expect output("search s har{hyphen} vest fair fe te") == "400\tp1\tlines 1-3\n"
    expect output("search s --same-line the har{hyphen}") == "180\tp1\tline 1\n"
    expect output("search s per to{hyphen}") == "140\tp1\tlines 6-7\n"
    for word in ["harvest", "supper", "on", "whist"] { expect output("search s {word}") == "" }

    _ = output("correct s p1 1 4 har¬ 8")
    expect output("search s harvest") == "80\tp1\tlines 1-2\n"
  })
}

test "whatever fails, bringing an old store up to date changes no answer" with scenarios {
  set_time_limit(120s)
  with_golden(files_without_ends, () => {
    check_all_or_nothing("merge s", reads: ["check s", "search s harvest fair", "show s p1"])
  })
}

// speeds SCENE: finds the starting speeds that are consistent with where two cars stopped.
import cli
import io
import system
import ./fits { Fits }
import ./picture
import ./question { Question }
import ./replay
import ./report/could
import ./report/counts { Counts }
import ./report/replayed
import ./report/report
import ./scene as scenes { Scene }
import ./search
import ./sheet
import ./steering/steering
import ./versions { Name, Version, default_seed }

// Simulates many versions of a two-car collision, and reports the speeds of those that fit the
// scene. Exits with 0 if some fit, 1 if none does, 2 for bad input and 3 if output was lost.
data Options {
  scene: cli.File,  // the measurements, as JSON
  tries: Tries?,  // how many versions to try: by default 50 million, or fewer if fits are common
  seed: u64 = default_seed,  // which series of versions to draw
  home_in: Bool,  // then steer more versions, to find fits and widen the ranges
  could: Question?,  // just say whether a version fits with that car at those speeds
  replay: Name?,  // print this version in full, in place of a search
  from: cli.File?,  // take the version to replay from this saved CSV
  csv: cli.File?,  // save every accepted version here
  svg: cli.File?,  // save a picture of the paths and the speeds here
}
  where replay is none or (csv is none and svg is none), "--replay saves no files",
    could is none or (svg is none and replay is none),
    "--could can't be used with --svg or --replay",
    replay is none or not home_in, "--replay can't be used with --home-in",
    from is none or replay is not none, "--from needs --replay",
    from is not none or replay?.is_steered != true, "a steered version needs --from, with its CSV"

Options is cli.Cli {
  scene as "SCENE",
  tries as "-n --tries",
  could as "--could NAME=SPEEDS",
  replay as "--replay VERSION",
  from as "--from FILE"
}

type Tries = Int where 1 <= it < 1 << 56

// Each holds the message for the user.
type Failure = bad_input(Text) | lost_output(Text)

fn read_scene(file: cli.File) -> Scene {
  claim if succeeds {
    last io.read(path, _) returned source
      and path == file.path()
      and last scenes.parse(given) returned scene
      and given == source
      and identical(scene, result)
  }

  source = io.read(file.path()) catch e { fail Failure.bad_input("{e}") }
  scenes.parse(source) catch e { fail Failure.bad_input("{file.text()}: {e}") }
}

fn read_version(scene: Scene, name: Name, file: cli.File) -> Version {
  var finder = sheet.Finder(scene, name)
  {
    io.reader(file.path()).each_line(line => finder.add_line(line))
    finder.finish()
  } catch e {
    fail Failure.bad_input(match e {
      io.Error(reason) => "{reason}"
      sheet.Fault(fault) => "{file.text()}: {fault}"
    })
  }
}

fn refuse_overwriting(kept: cli.File, output: cli.File?) {
  file = output else return
  is_same = io.is_same_file(kept.path(), file.path()) catch e { fail Failure.bad_input("{e}") }
  if is_same {
    fail Failure.bad_input("saving {file.text()} would overwrite {kept.text()}")
  }
}

fn print(text: Str) {
  io.write_stdout(text) catch e { fail Failure.lost_output("the report is incomplete: {e}") }
}

// They're all the fits of the last search, and of homing in if that was asked for.
spec fn are_all_found(scene: Scene, seed: u64, fits: Fits, options: Options) -> Bool {
  last search.search(searched, drawn_from, _) returned found
    and identical(scene, searched)
    and seed == drawn_from
    and identical(fits.usual, found.fits[..])
    and if options.home_in {
      last steering.home_in returned more and identical(fits.steered, some(more.fits[..]))
    } else {
      fits.steered is none
    }
}

// Each of these three returns true if some version fits.
fn run_search(scene: Scene, options: Options) -> Bool {
  // No bound is loosened: there's one search, of this very scene, for as many tries as were asked
  // for. Homing in makes no difference to it, and keeps to that scene too.
  claim search.search.calls.size <= 1 and steering.home_in.calls.size <= 1
  claim before search.search(searched, seed, count) {
    identical(searched, scene)
      and seed == options.seed
      and (options.tries is none or options.tries == count)
  }

  claim before steering.home_in(steered_in, seed, _, _) {
    identical(steered_in, scene) and seed == options.seed
  }

  // The report is on those, and it's all that's printed.
  claim before report.write(shown, seed, fits, counts) {
    are_all_found(shown, seed, fits, options)
      and last search.search returned found
      and identical(counts.usual, found)
      and if options.home_in {
        last steering.home_in returned more and identical(counts.steered, some(more))
      } else {
        counts.steered is none
      }
  }

  claim before print(text) { last report.write returned written and text == written }
  claim if succeeds {
    print returned _
      and last search.search returned found
      and if options.home_in {
        last steering.home_in returned more and result == (found.fits.size + more.fits.size > 0)
      } else {
        result == not found.fits.is_empty()
      }
  }

  // The CSV and the picture are made from all of their fits too.
  claim before sheet.write(shown, seed, fits, _) { are_all_found(shown, seed, fits, options) }
  claim before picture.draw(shown, seed, fits) { are_all_found(shown, seed, fits, options) }

  tries = options.tries else search.default_tries(scene, options.seed)
  findings = search.search(scene, options.seed, tries)
  steered = if options.home_in {
    steering.home_in(scene, options.seed, findings.fits)
  } else {
    none
  }

  found = Fits { usual: findings.fits, steered: steered?.fits }
  print(report.write(scene, options.seed, found, Counts { usual: findings, steered }))
  if options.csv is some(file) {
    io.save_with(file.path(), add => sheet.write(scene, options.seed, found, add)) catch e {
      fail Failure.lost_output("{e}")
    }

    refuse_overwriting(file, options.svg)  // For a new file, this couldn't be known before.
  }

  if options.svg is some(file) {
    io.save(file.path(), picture.draw(scene, options.seed, found)) catch e {
      fail Failure.lost_output("{e}")
    }
  }

  not found.is_empty()
}

fn run_question(scene: Scene, asked: Question, options: Options) -> Bool {
  // It's answered for the speeds that were asked about, in this very scene.
  claim before question.Overlap.answer(answered, searched, seed, tries) {
    last Question.overlap(read, stated) returned both
      and identical((read, stated, both), (asked, scene, answered))
      and identical(searched, scene)
      and seed == options.seed
      and tries == options.tries
  }

  // What's printed, saved and returned is that answer.
  claim before could.write(shown, named, has_fit) {
    last question.Overlap.answer(answered, _, _, _) returned found
      and identical((shown, named), (scene, answered))
      and has_fit == (found is not none)
  }

  claim before print(text) { last could.write returned written and text == written }
  claim sheet.write never called
  claim before sheet.write_answer(_, saved, _) {
    last question.Overlap.answer returned found and identical(saved, found)
  }

  claim if succeeds {
    print returned _
      and last question.Overlap.answer returned found
      and result == (found is not none)
  }

  overlap = asked.overlap(scene) catch e { fail Failure.bad_input(e.message) }
  found = overlap.answer(scene, options.seed, options.tries)
  print(could.write(scene, overlap, found is not none))
  if options.csv is some(file) {
    io.save_with(file.path(), add => sheet.write_answer(scene, found, add)) catch e {
      fail Failure.lost_output("{e}")
    }
  }

  found is not none
}

fn run_replay(scene: Scene, name: Name, options: Options) -> Bool {
  // It replays the version that was named, in this very scene.
  claim before replay.run(replayed_in, version) {
    identical(replayed_in, scene)
      and if options.from is none {
        identical(version, versions.draw(scene, options.seed, name.number))
      } else {
        last read_version(_, wanted, _) returned saved
          and wanted == name
          and identical(version, saved)
      }
  }

  // What's printed and returned is that replay.
  claim before replayed.write(shown, named, _, outcome) {
    identical(shown, scene)
      and named == name
      and last replay.run returned found
      and identical(outcome, found)
  }

  claim before print(text) { last replayed.write returned written and text == written }
  claim if succeeds { last replay.run returned found and result == found.fits() }

  (version, source) = if options.from is some(file) {
    (read_version(scene, name, file), Text(file.text()))
  } else {
    (versions.draw(scene, options.seed, name.number), "seed {options.seed}")
  }

  outcome = replay.run(scene, version)
  print(replayed.write(scene, name, source, outcome))
  outcome.fits()
}

spec fn is_as_read(scene: Scene) -> Bool {
  last read_scene returned stated and identical(scene, stated)
}

// Returns true if some version fits.
fn run(options: Options) -> Bool {
  // It does one job, with the scene just as it was read and the options as they were given.
  claim read_scene.calls.size <= 1
  claim run_search.calls.size + run_question.calls.size + run_replay.calls.size <= 1
  claim before run_search(scene, given) { is_as_read(scene) and identical(given, options) }
  claim before run_question(scene, asked, given) {
    is_as_read(scene) and identical(given, options) and identical(options.could, some(asked))
  }

  claim before run_replay(scene, name, given) {
    is_as_read(scene) and identical(given, options) and options.replay == name
  }

  claim if succeeds and options.replay is none and options.could is none {
    last run_search returned has_fit and result == has_fit
  }

  claim if succeeds and options.could is not none {
    last run_question returned has_fit and result == has_fit
  }

  claim never uses search.search except [run_search, run_question]
  claim never uses Stdout except [run_search, run_question, run_replay]

  scene = read_scene(options.scene)
  if options.replay is some(name) { return run_replay(scene, name, options) }

  refuse_overwriting(options.scene, options.csv)
  refuse_overwriting(options.scene, options.svg)
  if options.csv is some(file) { refuse_overwriting(file, options.svg) }
  if options.could is some(asked) {
    run_question(scene, asked, options)
  } else {
    run_search(scene, options)
  }
}

fn report_error(exit_code: u8, message: Str) -> u8 {
  io.report(exit_code, "speeds: {system.unquoted_line(message)}")
}

// `cli` keeps just the last use of an option. It would keep them all in a List, but its help would
// then say that the option can be repeated.
fn question_count() -> Size {
  words = Env.args()
  options = words[..words.find_where(word => word == "--") else words.size]
  options.count(word => word.cut('=').0 == "--could")
}

fn main() -> u8 {
  claim run.calls.size <= 1
  claim if run returned true { result == 0 }
  claim if run returned false { result == 1 }
  claim never uses search.search except [run]
  claim never uses Stdout except [print, cli.read, cli.report]

  options = cli.read<Options>("speeds") catch e { return cli.report(e) }
  if question_count() > 1 {
    return cli.report(cli.invalid("speeds", "--could can be given only once"))
  }

  has_fit = run(options) catch failure {
    return match failure {
      :bad_input(message) => report_error(2, message)
      :lost_output(message) => report_error(3, message)
    }
  }

  if has_fit { 0 } else { 1 }
}

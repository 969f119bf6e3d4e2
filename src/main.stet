// speeds SCENE: finds the starting speeds that are consistent with where two cars stopped.
import cli
import io
import system
import ./picture
import ./report
import ./scene as scenes { Scene }
import ./search
import ./sheet
import ./versions { Name, Version, default_seed }

// Simulates many versions of a two-car collision, and reports the speeds of those that fit the
// scene. Exits with 0 if some fit, 1 if none does, 2 for bad input and 3 if output was lost.
data Options {
  scene: cli.File,  // the measurements, as JSON
  tries: Tries?,  // how many versions to try: by default 50 million, or fewer if fits are common
  seed: u64 = default_seed,  // which series of versions to draw
  replay: Name?,  // print this version in full, in place of a search
  from: cli.File?,  // take the version to replay from this saved CSV
  csv: cli.File?,  // save every accepted version here
  svg: cli.File?,  // save a picture of the paths and the speeds here
}
  where replay is none or (csv is none and svg is none), "--replay saves no files",
    from is none or replay is not none, "--from needs --replay",
    from is not none or replay?.is_steered != true, "a steered version needs --from, with its CSV"

Options is cli.Cli {
  scene as "SCENE", tries as "-n --tries", replay as "--replay VERSION", from as "--from FILE"
}

type Tries = Int where 1 <= it < 1 << 56

// Each holds the message for the user.
type Failure = bad_input(Text) | lost_output(Text)

fn read_scene(file: cli.File) -> Scene {
  claim if succeeds {
    last io.read(path, _) returned source
      and path == file.path()
      and last scenes.parse(given) returned scene
      and given == source
      and identical(scene, result)
  }

  source = io.read(file.path()) catch e { fail Failure.bad_input("{e}") }
  scenes.parse(source) catch e { fail Failure.bad_input("{file.text()}: {e}") }
}

fn read_version(scene: Scene, name: Name, file: cli.File) -> Version {
  var finder = sheet.Finder(scene, name)
  {
    io.reader(file.path()).each_line(line => finder.add_line(line))
    finder.finish()
  } catch e {
    fail Failure.bad_input(match e {
      io.Error(reason) => "{reason}"
      sheet.Fault(fault) => "{file.text()}: {fault}"
    })
  }
}

fn refuse_overwriting(kept: cli.File, output: cli.File?) {
  file = output else return
  is_same = io.is_same_file(kept.path(), file.path()) catch e { fail Failure.bad_input("{e}") }
  if is_same {
    fail Failure.bad_input("saving {file.text()} would overwrite {kept.text()}")
  }
}

fn print(text: Str) {
  io.write_stdout(text) catch e { fail Failure.lost_output("the report is incomplete: {e}") }
}

spec fn is_last_search(scene: Scene, seed: u64, fits: [search.Fit]) -> Bool {
  last search.search(searched, drawn_from, _) returned found
    and identical(scene, searched)
    and seed == drawn_from
    and identical(fits, found.fits[..])
}

// Returns true if some version fits.
fn run(options: Options) -> Bool {
  // No bound is loosened: there's one search, of the scene just as it was read, for as many tries
  // as were asked for.
  claim read_scene.calls.size <= 1 and search.search.calls.size <= 1
  claim before search.search(searched, seed, count) {
    last read_scene returned stated
      and identical(searched, stated)
      and seed == options.seed
      and (options.tries is none or options.tries == count)
  }

  // The report is on that search, and it's all that's printed.
  claim before report.write(shown, seed, listed) {
    last search.search(searched, _, _) returned found
      and identical(shown, searched)
      and identical(listed, found)
      and seed == options.seed
  }

  claim before print(text) {
    options.replay is not none or (last report.write returned written and text == written)
  }

  claim if succeeds and options.replay is none {
    print returned _ and last search.search returned found and result == not found.fits.is_empty()
  }

  // The CSV and the picture are made from all of its fits too.
  claim before sheet.write(shown, seed, fits, _) { is_last_search(shown, seed, fits) }
  claim before picture.draw(shown, seed, fits) { is_last_search(shown, seed, fits) }

  claim before report.replay(shown, version, name, _) {
    last read_scene returned stated
      and identical(shown, stated)
      and options.replay == name
      and if options.from is none {
        not name.is_steered and identical(version, versions.draw(stated, options.seed, name.number))
      } else {
        last read_version(_, wanted, _) returned saved
          and wanted == name
          and identical(version, saved)
      }
  }

  scene = read_scene(options.scene)
  if options.replay is some(name) {
    (text, fits) = if options.from is some(file) {
      report.replay(scene, read_version(scene, name, file), name, file.text())
    } else {
      version = versions.draw(scene, options.seed, name.number)
      report.replay(scene, version, name, "seed {options.seed}")
    }

    print(text)
    return fits
  }

  refuse_overwriting(options.scene, options.csv)
  refuse_overwriting(options.scene, options.svg)
  if options.csv is some(file) { refuse_overwriting(file, options.svg) }
  tries = options.tries else search.default_tries(scene, options.seed)
  findings = search.search(scene, options.seed, tries)
  print(report.write(scene, options.seed, findings))
  if options.csv is some(file) {
    io.save_with(file.path(), add => sheet.write(scene, options.seed, findings.fits, add)) catch e {
      fail Failure.lost_output("{e}")
    }

    refuse_overwriting(file, options.svg)  // For a new file, this couldn't be known before.
  }

  if options.svg is some(file) {
    io.save(file.path(), picture.draw(scene, options.seed, findings.fits)) catch e {
      fail Failure.lost_output("{e}")
    }
  }

  not findings.fits.is_empty()
}

fn report_error(exit_code: u8, message: Str) -> u8 {
  io.report(exit_code, "speeds: {system.unquoted_line(message)}")
}

fn main() -> u8 {
  claim run.calls.size <= 1
  claim if run returned true { result == 0 }
  claim if run returned false { result == 1 }
  claim never uses search.search except [run]
  claim never uses Stdout except [print, cli.read, cli.report]

  options = cli.read<Options>("speeds") catch e { return cli.report(e) }
  has_fit = run(options) catch failure {
    return match failure {
      :bad_input(message) => report_error(2, message)
      :lost_output(message) => report_error(3, message)
    }
  }

  if has_fit { 0 } else { 1 }
}

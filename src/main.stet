// citesweep [--json | --bill] [--decimal] [--copies FOLDER] TABLE FILE...
import cli
import io
import system
import ./bill
import ./clues { Clues }
import ./code { Code }
import ./copies
import ./numbers { Order }
import ./renumbering { Renumbering }
import ./report { Group }
import ./titles { Title }
import ./warnings

type TitleFiles = List<cli.File> where it.size > 0

// Lists every citation of a renumbered section in a code of laws, with its replacement.
data Options {
  table_file: cli.File,     // a CSV file with the columns old,new or title,old,new
  title_files: TitleFiles,  // the code, as one text file for each title
  json: Bool,               // print the list as JSON
  bill: Bool,               // print the bill of conforming amendments in place of the list
  decimal: Bool,            // sort the digits after a period as a fraction: 609.18, 609.185, 609.19
  copies: cli.File?,        // write each title, with its replacements, to FOLDER/title-N.txt
} where not (bill and json), "--bill can't be used with --json"

Options is cli.Cli {
  table_file as "TABLE", title_files as "FILE", copies as "--copies FOLDER"
}

// A mistake in what the drafter supplied.
data BadInput { message: Text }

// Says which copy or folder wasn't written, and why.
data NotWritten { message: Text }

// Only the copies are written, and only once all that was supplied has been read without a mistake.
claim never uses files except [files.read, write_copies]
claim before write_copies(_, _, _, _) { read_table returned _ and read_titles returned _ }

// No list or bill follows a copy that failed.
claim before io.write_stdout(_) { write_copies never failed }

fn read_table(file: cli.File, order: Order) -> Renumbering {
  text = io.read_text(file.path())
  renumbering.parse(text, order) catch e {
    fail BadInput { message: "{file.text()}:{e.line}: {e.reason}" }
  }
}

// Returns them in the order of their numbers.
fn read_titles(files: [cli.File], order: Order) -> List<Title> {
  var all = List<Title>()
  for file in files {
    title = titles.read(io.read_text(file.path()), file.text(), order) else fail BadInput {
      message: "{file.text()}: it needs a heading such as \"Title 12\", or a name such as title-12.txt",
    }

    if all.first_where(other => other.number == title.number) is some(twin) {
      fail BadInput { message: "{twin.file_name} and {file.text()} are both title {title.number}" }
    }

    all.push(title)
  }

  all.sort_with((a, b) => a.number < b.number)
  all
}

fn copy_path(folder: Path, title: Title) -> Path {
  name = "title-{title.number}.txt"
  "{folder}/{name}"
}

// A title may itself be named as a copy is, and be in the same folder.
fn refuse_if_supplied(path: Path, supplied: [cli.File]) {
  claim if succeeds {
    every file in supplied { io.is_same_file(path, file.path()) returned false }
  }

  for file in supplied {
    if io.is_same_file(path, file.path()) {
      fail NotWritten {
        message: "{path.display()} would replace {file.text()}, which was supplied",
      }
    }
  }
}

fn write_copies(folder: Path, supplied: [cli.File], code: Code, groups: [Group]) {
  claim never uses files except [files.read, io.make_folders, io.save]
  claim before io.save(path, _, _) { refuse_if_supplied(path, supplied) returned _ }
  claim if succeeds { io.save never failed }

  // Nothing but a title's copy is saved, and under its own name.
  claim before io.save(path, bytes, _) {
    any title in code.titles {
      path == copy_path(folder, title) and bytes == copies.conformed(title, groups)
    }
  }

  io.make_folders(folder)
  for title in code.titles { refuse_if_supplied(copy_path(folder, title), supplied) }
  for title in code.titles {
    io.save(copy_path(folder, title), copies.conformed(title, groups))
  }
}

fn run(options: Options) -> Text {
  order: Order = if options.decimal { :decimal } else { :whole }
  changes = read_table(options.table_file, order)
  clues = Clues.of(changes) else fail BadInput { message: "the table is too large to search for" }
  code = Code(read_titles(options.title_files, order), changes)
  for warning in warnings.find_all(code) {
    io.print_error("citesweep: warning: {report.one_line(warning)}")
  }

  groups = report.gather(code, clues)
  if options.copies is some(folder) {
    supplied = options.title_files + [options.table_file]
    write_copies(folder.path(), supplied, code, groups) catch io.Error(reason) {
      fail NotWritten { message: reason.unquoted() }
    }
  }

  if options.bill { return bill.draft(code, groups) }
  if options.json { report.as_json(groups) } else { report.as_text(groups) }
}

fn main() -> u8 {
  options = cli.read<Options>("citesweep") catch e { return cli.report(e) }
  output = run(options) catch e {
    return match e {
      BadInput(mistake) => io.report(1, "citesweep: {system.unquoted_line(mistake.message)}")
      io.Error(reason) => io.report(2, "citesweep: {reason}")
      NotWritten(failure) =>
        io.report(3, "citesweep: can't write the copies: {system.unquoted_line(failure.message)}")
    }
  }

  io.write_stdout(output) catch e { return io.report(3, "citesweep: output was lost: {e}") }
  0
}

// overcopy SOURCE DEST [OPTIONS]
import cli
import io
import system
import ./file_copy { copy_file }
import ./options { Options }

fn report_error(exit_code: u8, message: Str) -> u8 {
  io.report(exit_code, "overcopy: {system.unquoted_line(message)}")
}

fn main() -> u8 {
  // Only a copy that has finished is reported, and the exit code says whether it lists any bytes.
  claim before io.write_stdout(printed) {
    any Options.plan(given) returned _ {
      any copy_file(_, _, _, _) returned report { printed == report.text(given.brief).bytes }
    }
  }

  claim if result == 1 {
    any copy_file(_, _, _, _) returned report { report.lists_any_bytes() }
  }

  claim if result == 0 {
    Options.plan never called
      or any copy_file(_, _, _, _) returned report { not report.lists_any_bytes() }
  }

  options = cli.read<Options>("overcopy") catch e { return cli.report(e) }
  plan = options.plan() catch e { return report_error(2, e.message) }
  (from, to) = (options.source.path(), options.dest.path())
  report = copy_file(plan, from, to, options.map_options()) catch failure {
    return match failure {
      :not_started(message) => report_error(2, message)
      :incomplete(message) => report_error(3, "the copy failed: {message}")
    }
  }

  text = report.text(options.brief)
  io.write_stdout(text) catch e { return report_error(3, "the report was lost: {e}") }
  if report.lists_any_bytes() { 1 } else { 0 }
}

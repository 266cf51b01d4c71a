import cli
import ./passes
import ./temperature

// Totals the overheating in readings that were taken a minute apart.
data Options { limit: Text, readings: List<Text> }

Options is cli.Cli { limit as "LIMIT", readings as "READING" }

fn main() -> u8 {
  options = cli.read<Options>("hotrack") catch e { return cli.report(e) }
  readings = options.readings.filter_map(text => temperature.parse(text))
  if temperature.parse(options.limit) is some(limit) and readings.size == options.readings.size {
    Console.print(temperature.format(passes.total_excess(readings, limit)))
    return 0
  }

  cli.report(cli.invalid("hotrack", "expected temperatures from -50 to 150"))
}

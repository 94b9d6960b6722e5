import ./flags { Fault, flags_of }
import ./survey { Survey }

fn faults(example: Example) -> List<Fault> {
  flags_of(Survey(example.mooring())).map(flag => flag.fault)
}

expect faults(:deep).is_empty()
expect faults(:shelf).is_empty()
expect faults(:faulty) == [:slack(1, 2), :light_anchor, :overloaded(5), :unrecoverable]

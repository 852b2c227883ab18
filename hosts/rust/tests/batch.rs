use std::io::Write;
use std::process::{Command, Stdio};

fn run(input: &[u8]) -> String {
    let mut child = Command::new(env!("CARGO_BIN_EXE_batch"))
        .stdin(Stdio::piped())
        .stdout(Stdio::piped())
        .spawn()
        .unwrap();
    child.stdin.take().unwrap().write_all(input).unwrap();
    let output = child.wait_with_output().unwrap();
    assert!(output.status.success());
    String::from_utf8(output.stdout).unwrap()
}

const SAMPLE: &str = include_str!("../sample.txt");

#[test]
fn the_sample_is_described() {
    assert_eq!(run(SAMPLE.as_bytes()), include_str!("../sample.expected"));
}

#[test]
fn each_advertisement_is_counted_once() {
    let output = run(b"$35 p/h Mon-Fri, $49 Sat, $63 Sun\nAll rates include loading\n---\n\
        Developer - $112,000\nSalary $112,000 including super\n---\n\
        Level 1: $80,000\nLevel 2: $90,000");
    assert!(output.contains("Pays: 3 bounded, 0 open-ended, 0 refused."));
    assert!(output.ends_with("$95200.00 per year.\n"));
}

#[test]
fn lines_may_end_in_crlf_and_an_empty_advertisement_is_not_counted() {
    let output = run(b"$80k + super\r\n---\r\n$90k + super\r\n---\r\n---\r\nUp to $200k\r\n---\r\n");
    assert!(output.contains("Advertisements: 3, of which 0 gave no pay."));
    assert!(output.contains("Pays: 2 bounded, 1 open-ended, 0 refused."));
    assert!(output.ends_with("$95200.00 per year.\n"));
}

#[test]
fn assumed_super_is_capped() {
    let output = run(b"$350,000 + super");
    assert!(output.contains("super at 12%; super capped at $30,000.00 a year."));
    assert!(output.ends_with("$380000.00 per year.\n"));
}

#[test]
fn empty_or_badly_encoded_input_does_not_stop_the_batch() {
    assert!(run(b"").ends_with("0 bounded, 0 open-ended, 0 refused.\n"));
    assert!(run(b"\xff\xfe\n---\n$100k + super").ends_with("$112000.00 per year.\n"));
}

#[test]
fn a_large_batch_is_counted() {
    let output = run(format!("{SAMPLE}---\n").repeat(10_000).as_bytes());
    assert!(output.contains("Pays: 30000 bounded, 10000 open-ended, 10000 refused."));
}

#[test]
fn a_megabyte_in_one_phrase_is_read() {
    let output = run(format!("$100k pa{}", " + $1 allowance, and more".repeat(40_000)).as_bytes());
    assert!(output.ends_with("$152000.00 per year.\n"));
}

#[test]
fn a_megabyte_of_parts_keeps_their_periods() {
    let parts = " + $1 allowance per month + quarterly allowance of $1";
    let output = run(format!("$100k pa{}", parts.repeat(20_000)).as_bytes());
    assert!(output.ends_with("$352000.00 per year.\n"));
}

#[test]
fn a_megabyte_of_figures_has_one_pay() {
    for separator in [", ", "\n"] {
        let figures: Vec<_> = (0..20_000)
            .map(|n| format!("Salary ${0} + super (Sun $63ph){separator}Salary ${0}", 80_000 + n))
            .collect();
        let output = run(figures.join(separator).as_bytes());
        assert!(output.ends_with("$100799.44 per year.\n"));
    }
}

#[test]
fn a_megabyte_of_capped_figures_has_one_pay() {
    // The second's brackets add up only without the cap, which lifts it.
    for (total, times_listed, median) in [(380_000, 1, "$392499.50"), (392_000, 0, "$404499.50")] {
        let figures: Vec<_> = (0..25_000)
            .map(|n| format!("Salary ${} (${} + super)", total + n, 350_000 + n))
            .collect();
        let output = run(figures.join("\n").as_bytes());
        assert_eq!(output.matches("super capped").count(), times_listed);
        assert!(output.ends_with(&format!("{median} per year.\n")));
    }
}

use stet_payphrase::*;

fn terms() -> Terms {
    Terms::with_defaults("12".parse().unwrap(), "25".parse().unwrap(), "38".parse().unwrap())
}

#[test]
fn an_included_loading_is_separated_from_base_pay() {
    let hourly = Terms { basis: Period::Hour, ..terms() };
    let pay = standardise("$45ph incl. loading", &hourly).unwrap().pay;
    let PayRange::Exactly(end) = pay.full_time else { panic!("the figure is exact") };
    let components: Vec<_> = end.components.iter().map(|c| (c.kind, c.amount.units())).collect();

    assert_eq!((end.base.units(), end.package.units()), (3600, 5040));
    assert_eq!(components, [(Kind::Loading, 900), (Kind::Superannuation, 540)]);
    assert!(pay.assumptions.contains(&Assumption::Rate(Kind::Loading, hourly.loading_rate)));
}

#[test]
fn a_phrase_can_be_read_without_terms() {
    let phrase = read("Up to $90k").unwrap();
    assert_eq!((phrase.figure, phrase.period), (Figure::UpTo("90000".parse().unwrap()), None));
}

#[test]
fn only_the_terms_turn_a_period_down() {
    let text = "$90k + up to 17% super per month";
    let phrase = read(text).unwrap();
    assert_eq!((phrase.period, phrase.shared_period), (None, Some(Period::Month)));
    assert!(matches!(phrase.parts[0].worth, Worth::PercentBetween(_, _)));

    let pay = standardise(text, &terms()).unwrap().pay;
    assert!(pay.assumptions.contains(&Assumption::Period(Period::Year)));
    assert_eq!(pay.phrase.unread, ["per month"]);
}

#[test]
fn an_advertisement_has_one_pay_and_a_role_for_each_figure() {
    let text = "Base salary $80k + super\nOTE $140k\nOn-call pay is $300 per shift";
    let result = standardise_advertisement(text, &terms()).unwrap();
    let roles: Vec<_> = result.figures.into_iter().map(|figure| figure.role).collect();
    assert_eq!(roles, [Role::Used, Role::Restated, Role::Unreadable(Refusal::OtherPeriod)]);

    let pay = result.pay.unwrap();
    assert!(matches!(pay.full_time, PayRange::Exactly(end) if end.package.units() == 8_960_000));
    assert_eq!(pay.unexplained[0].amount.units(), 5_040_000);
}

#[test]
fn a_refusal_says_why() {
    let error = standardise("$90k incl. super + super", &terms()).unwrap_err();
    assert!(matches!(error, stet::Error::Failed(Refusal::Contradictory(Kind::Superannuation))));
    assert_eq!(error.to_string(), "the phrase contradicts itself about super");
}

#[test]
fn impossible_terms_are_rejected() {
    let no_hours = Terms { hours_per_week: "0".parse().unwrap(), ..terms() };
    assert!(matches!(standardise("$45ph", &no_hours), Err(stet::Error::Call(_))));
}

#[test]
fn a_cap_is_optional_and_above_zero() {
    let capped = |cap: &str| Terms { super_cap: Some(cap.parse().unwrap()), ..terms() };
    let text = "$350,000 + super";
    assert!(standardise(text, &terms()).unwrap().description.contains("package $392,000.00"));

    let pay = standardise(text, &capped("30000")).unwrap().pay;
    assert!(matches!(pay.full_time, PayRange::Exactly(end) if end.package.units() == 38_000_000));
    assert!(pay.assumptions.contains(&Assumption::SuperCap("30000".parse().unwrap())));

    for terms in [capped("0"), capped("-1")] {
        assert!(matches!(standardise(text, &terms), Err(stet::Error::Call(_))));
        assert!(matches!(standardise_advertisement(text, &terms), Err(stet::Error::Call(_))));
    }
}

#[test]
fn threads_can_share_the_library() {
    let describe = |n: u32| standardise(&format!("${n}k + super"), &terms()).unwrap().description;
    let expected: Vec<_> = (50..250).map(describe).collect();
    std::thread::scope(|scope| {
        for _ in 0..4 {
            scope.spawn(|| assert_eq!((50..250).map(describe).collect::<Vec<_>>(), expected));
        }
    });
}

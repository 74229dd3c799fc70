"""Runs $PROGRAM on a plan, and puts all that it wrote and printed through every check."""
import hashlib
import itertools
import os
import re
import subprocess
from collections import Counter, namedtuple
from pathlib import Path

from .advice import about_cover, about_features, about_heights, about_offsets, about_reach, about_sections, about_shares
from .drawing import check_section_drawing, read_bed_drawing
from .lists import check_order, read_list, read_shares
from .rules import by_clump, check_clumps, check_site, check_spacing

# `files` has the text of each file in the folder, by name.
Run = namedtuple("Run", "plan exit_code stdout stderr files")


def run(plan):
    """Every run uses the same folder, so each has to clear away the last one's sheets."""
    Path("plan.txt").write_text(plan.text())
    command = [os.environ["PROGRAM"], "plan.txt", "--out", "out"]
    done = subprocess.run(command, capture_output=True, text=True, timeout=60)
    files = {path.name: path.read_text() for path in Path("out").glob("*")}
    return Run(plan, done.returncode, done.stdout, done.stderr, files)


def run_and_check(plan):
    """Returns the plants of all the beds. The plan has no substitutes."""
    return [plant for plants in check(run(plan)) for plant in plants.values()]


def check(ran, laid_out=None):
    """Returns each bed's plants. If the plan has substitutes, `laid_out` has the same from a run without them."""
    plan = ran.plan
    assert ran.exit_code == 0, ran.stderr
    drawn = drawn_plants(ran)
    laid_out = laid_out or drawn
    sections, warnings = zip(*(check_bed(ran, i, drawn[i], laid_out[i]) for i in range(len(plan.beds))))
    check_warnings(ran, warnings)

    planted = Counter(plant.name for plants in drawn for plant in plants.values())
    check_order(ran.files["nursery-order.txt"], planted, plan.catalog, plan.spares)
    check_file_names(ran, sections)
    check_plan_code(ran, drawn)
    check_report(ran, drawn, sections, laid_out)
    return drawn


def drawn_plants(ran):
    """Checks each bed's drawing, and returns its plants by label."""
    beds = enumerate(ran.plan.beds, 1)
    return [read_bed_drawing(ran.files[f"bed-{number}-drawing.svg"], bed, ran.plan.catalog) for number, bed in beds]


def check_bed(ran, index, plants, laid_out):
    """Returns the plants of each section that's on the bed's list, and the warnings that the bed should get."""
    plan, catalog = ran.plan, ran.plan.catalog
    bed = plan.as_planted(plan.beds[index])
    for plant in plants.values():
        check_site(plant, catalog[plant.name], bed)
    check_spacing(plants.values(), catalog, plan.overlap)

    planting_list = ran.files[f"bed-{index + 1}-planting.txt"]
    summary, sections = read_list(planting_list, bed, plan.tape)
    shares = read_shares(summary, plants, bed, catalog)
    assert sorted(label for listed in sections.values() for label in listed) == sorted(plants)
    numbers = [number for listed in sections.values() for number in by_clump(listed)]
    assert numbers == list(range(1, len(numbers) + 1)), "the clumps' numbers don't run on"

    for section, listed in sections.items():
        own = {label: plants[label] for label in listed}
        for label, plant in listed.items():
            assert plant.name == own[label].name and abs(plant.at - own[label].at) < 1, f"the sheets differ on {label}"
        check_clumps(own, section, bed, plan.tape)
        if len(bed.pairs) > 1:
            drawing = ran.files[f"bed-{index + 1}-section-{section + 1}-drawing.svg"]
            check_section_drawing(drawing, own, plants, bed.pairs[section], bed, catalog)

    lines = plan.numbered_lines(index)
    return sections, [
        *about_features(lines, bed.outline),
        *about_cover(plants.values(), bed, catalog),
        *about_shares(plants.values(), shares, bed),
        *about_heights(laid_out.values(), plan.beds[index], plan),
        *about_offsets(planting_list, plants),
        *about_reach(warnings_of(ran, index), bed, plan.tape),
        *about_sections(lines, sections),
    ]


def warnings_of(ran, index):
    return re.findall(rf"^warning: Bed {index}: (.*)", ran.stderr, re.M)


def check_warnings(ran, by_bed):
    """These are all that the run may have printed to standard error."""
    expected = [f"warning: Bed {i}: {warning}\n" for i, warnings in enumerate(by_bed) for warning in warnings]
    for wanted, given in itertools.zip_longest(expected, ran.stderr.splitlines(keepends=True)):
        assert wanted == given, f"expected {wanted!r}, and got {given!r}"


def check_file_names(ran, sections_by_bed):
    names = {"nursery-order.txt"}
    for number, (bed, sections) in enumerate(zip(ran.plan.beds, sections_by_bed), 1):
        names |= {f"bed-{number}-drawing.svg", f"bed-{number}-planting.txt"}
        if len(bed.pairs) > 1:
            names |= {f"bed-{number}-section-{section + 1}-drawing.svg" for section in sections}
    assert ran.files.keys() == names


def check_plan_code(ran, drawn):
    content = ran.plan.text()
    for bed, plants in zip(ran.plan.beds, drawn):
        names = [name for name, _ in ran.plan.as_planted(bed).mix]
        for label, plant in plants.items():
            content += f"\n{label} {names.index(plant.name)} {int(plant.at.real)},{int(plant.at.imag)}"
    code = hashlib.sha256(content.encode()).hexdigest()[:6]
    assert all(re.search(r"Plan code (\w+)\.", text)[1] == code for text in ran.files.values())


def check_report(ran, drawn, sections_by_bed, laid_out):
    def counts(plants):
        clumps = by_clump(plants)
        return f"{len(plants):,} plant{'s' * (len(plants) != 1)} in {len(clumps):,} clump{'s' * (len(clumps) != 1)}"

    plan, report = ran.plan, []
    for i, (bed, plants, sections) in enumerate(zip(plan.beds, drawn, sections_by_bed)):
        report.append(f"Bed {i + 1}, Bed {i}: {counts(plants)}")
        for section, pair in enumerate(bed.pairs if len(bed.pairs) > 1 else []):
            a, b = map(bed.letter, pair)
            report.append(f"  Section {section + 1}, pegs {a} and {b}: {counts(sections.get(section, {}))}")
    for name in plan.catalog:
        if name in plan.substitutes:
            count = sum(plant.name == name for plants in laid_out for plant in plants.values())
            report.append(f"Substituted {count} x {plan.substitutes[name]} for {name}")
    assert ran.stdout.splitlines() == report + [f"Wrote {len(ran.files)} files to out"]

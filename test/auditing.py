"""The audit that audit.py and staff_audit.py both make. It shares nothing with the program."""
from datetime import timedelta

from csv_checks import checked_visits
from program import csv_rows, run
from report_checks import check_report, days_early, report_lines
from rules import last_deadline


def audit(sites, rate, margin=0, staff=None):
    """Checks the CSV against the rules and the report against the CSV, and returns the CSV's rows.

    They come from two runs, so this also checks that both get the same plan.
    """
    options = ["--rate", rate] + (["--margin", str(margin)] if margin else [])
    export = run(sites, *options, "--csv", exit_code=1, staff=staff)  # Something has to be overdue.
    report = run(sites, *options, exit_code=1, staff=staff)
    rows = csv_rows(export.stdout)
    visits = checked_visits(sites, staff, rows)
    check_report(report.stdout, report_lines(sites, staff, rows, visits, rate, margin))

    missed = sum(row["status"] == "overdue" for row in rows)
    assert export.stderr == report.stderr == f"visits: the plan misses {missed:,} deadlines\n"
    return rows


def overdue_days(sites, rows, staff=None):
    ends = {
        (site.name, job.name): str(last_deadline(site, job, staff) + timedelta(1))
        for site in sites
        for job in site.jobs
    }
    overdue = [row for row in rows if row["status"] == "overdue"]
    ended = [{**row, "date": row["date"] or ends[row["site"], row["job"]]} for row in overdue]
    return -sum(map(days_early, ended))

"""Writes a field in the working folder, and runs the built program on it, for the other scripts."""
import csv
import os
import subprocess


def write_field(columns, papers, citations):
    """Each paper is a row under these columns, and each citation is the citing and the cited id."""
    write_csv("papers.csv", columns, papers)
    write_csv("citations.csv", ["citing", "cited"], citations)


def write_csv(path, columns, rows):
    with open(path, "w", encoding="utf-8", newline="") as file:
        writer = csv.writer(file)
        writer.writerow(columns)
        writer.writerows(rows)


def write_lines(path, lines):
    with open(path, "w", encoding="utf-8") as file:
        file.writelines(f"{line}\n" for line in lines)


def run(options, timeout=None):
    """Returns the report on the field that was last written."""
    command = [os.environ["PROGRAM"], "papers.csv", "citations.csv", *options.split()]
    return subprocess.check_output(command, encoding="utf-8", timeout=timeout)


def ask_for_reviewers(authors, options):
    """Returns the report's sections for a manuscript by these authors, which should take seconds."""
    write_lines("authors.txt", authors)
    return run(f"--authors authors.txt {options}", timeout=30).split("\n\n")

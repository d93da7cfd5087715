# What the Python scripts share. This has no #! line, so it isn't run as a script itself.
import os

HEADINGS = {
    "day.csv": "start,start_time,finish,finish_by,rest_minutes,max_minutes_between_rests",
    "places.csv": "name,seating,interest,visit_minutes,slots",
    "walks.csv": "from,to,minutes",
}


def clock(*times):
    """Writes minutes since midnight as 24-hour times, with spaces between them."""
    return " ".join("%02d:%02d" % divmod(time, 60) for time in times)


def write_files(day, places, walks):
    """Writes the three files to the working folder, given the rows below their headings."""
    for (name, headings), rows in zip(HEADINGS.items(), [[day], places, walks]):
        with open(name, "w") as file:
            file.writelines(f"{row}\n" for row in [headings, *rows])


def plan_command(time_limit=None):
    """The command that runs the built program, $PROGRAM, on those files."""
    options = ["--time-limit", time_limit] if time_limit else []
    return [os.environ["PROGRAM"], *HEADINGS, *options]


# Each of these three opens an output that can't be written to.
def closed_pipe():
    reader, writer = os.pipe()
    os.close(reader)
    return writer


def read_only_file():
    return os.open("walks.csv", os.O_RDONLY)


def full_disk():
    return os.open("/dev/full", os.O_WRONLY)

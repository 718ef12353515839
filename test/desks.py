"""What the scripts share: a desk in a folder of its own, shell planners, and ways to run $PROGRAM."""
import json
import os
import pathlib
import resource
import subprocess
import tempfile

DAY = "2027-01-07"

# With these, a large morning ends the same way on a slow machine.
LONG_DEADLINES = ["--bid-time", "2m", "--answer-time", "2m"]

# Steps of a planner, as shell commands. The last two answer every award until their input ends.
DONE = """echo '{"type":"done"}'"""
CONFIRM_ALL = r"""sed -un 's/.*"award":\([0-9]*\).*/{"type":"confirm","award":\1}/p'"""
REFUSE_ALL = CONFIRM_ALL.replace("confirm", "refuse")


def bid(run, driver, bus, cost):
    """Returns the line with which a planner makes the bid."""
    return json.dumps(dict(type="bid", run=run, driver=driver, bus=bus, overtime=cost, empty_travel=0))


def saved_award(run_row, garage, driver, bus, status):
    """Returns an award as the ledger has it."""
    return dict(run=dict(zip(["id", "start", "end", "from", "to"], run_row.split(","))),
                crew=dict(garage=garage, driver=driver, bus=bus),
                price=dict(overtime=1, empty_travel=0), status=status)


def children_cpu_seconds():
    usage = resource.getrusage(resource.RUSAGE_CHILDREN)
    return usage.ru_utime + usage.ru_stime


class Desk:
    def __init__(self, planners, runs, **settings):
        """`planners` has each garage's shell command, and `runs` has the rows of runs.csv."""
        self.folder = pathlib.Path(tempfile.mkdtemp(prefix="desk", dir="."))
        self.set_planners(planners, **settings)
        self.set_runs(runs)

    def set_planners(self, planners, unlisted_travel_minutes=30, **settings):
        garages = [dict(name=name, planner=command) for name, command in planners.items()]
        self.write("desk.json", [json.dumps(
            dict(garages=garages, unlisted_travel_minutes=unlisted_travel_minutes, **settings))])

    def set_runs(self, rows, name="runs.csv"):
        self.write(name, ["run,start,end,from,to", *rows])

    def set_roster(self, day, rows):
        self.write(f"roster/{day}.csv", ["driver,start,end,from,to", *rows])

    def set_awards(self, day, awards):
        self.write(f"ledger/{day}.json", [json.dumps(dict(awards=awards))])

    def write(self, name, lines):
        path = self.folder / name
        path.parent.mkdir(exist_ok=True)
        path.write_text("".join(f"{line}\n" for line in lines))

    def read(self, name):
        return (self.folder / name).read_text()

    def has(self, name):
        return (self.folder / name).exists()

    def run(self, *arguments, timeout=300):
        """Runs a command in the desk's folder. The result also has its `cpu_seconds`."""
        before = children_cpu_seconds()
        result = subprocess.run([os.environ["PROGRAM"], *arguments], cwd=self.folder,
                                capture_output=True, text=True, timeout=timeout)
        result.cpu_seconds = children_cpu_seconds() - before
        return result

    def offer(self, *options):
        return self.run("offer", DAY, "runs.csv", *options)

    def start_offer(self, *options):
        """Starts `offer` from outside the desk's folder, in a process group of its own."""
        return subprocess.Popen(
            [os.environ["PROGRAM"], "--desk", self.folder, "offer", DAY, self.folder / "runs.csv", *options],
            stdout=subprocess.PIPE, stderr=subprocess.STDOUT, text=True, start_new_session=True)

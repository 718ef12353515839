// The dispatcher's settings, which are in desk.json.
import error
import io
import json { Json }
import time
import ./book { Terms }
import ./codes { Code }
import ./limits { Limits }
import ./rosters
import ./travel { Travel, Trip, TripMinutes }

pub type ShellLine = Text where not it.is_blank() and not it.has(0), "must be a shell command"

pub data GarageSetup { name: Code, planner: ShellLine }

data Settings {
  garages: List<GarageSetup>,
  travel: List<Trip> = [],
  unlisted_travel_minutes: TripMinutes,
  driver_limits: Limits = Limits {},
}
  where not garages.is_empty(), "must list a garage",
    Set.of(garages.map(garage => garage.name)).size == garages.size, "lists a garage twice"

Settings is Json

// The planners start in `folder`.
pub data Desk { folder: Path, garages: List<GarageSetup>, travel: Travel, limits: Limits }
  where not garages.is_empty()

pub fn Desk.ledger_folder(self) -> Path { "{@folder}/ledger" }
fn Desk.roster_folder(self) -> Path { "{@folder}/roster" }

// Reads the rosters of the day and those near it.
pub fn Desk.read_terms(self, day: time.Date) -> Terms {
  Terms { travel: @travel, roster: rosters.load(@roster_folder(), day), limits: @limits }
}

// This is strict, since a misspelled "travel" would otherwise drop the travel times unnoticed.
fn parse(folder: Path, contents: [u8]) -> Desk {
  claim if succeeds {
    any json.decode_strict<Settings>(text) returned written {
      text == contents
        and result.travel.follows(written.travel, written.unlisted_travel_minutes)
        and result.limits == written.driver_limits
    }
  }

  settings = json.decode_strict<Settings>(contents)
  Desk {
    folder,
    garages: settings.garages,
    travel: Travel(settings.travel, settings.unlisted_travel_minutes),
    limits: settings.driver_limits,
  }
}

pub fn load(folder: Path) -> Desk {
  claim if succeeds {
    last parse returned parsed
      and identical(result.travel, parsed.travel)
      and result.limits == parsed.limits
  }

  file: Path = "{folder}/desk.json"
  parse(folder, io.read(file)) catch json.Error(e) { fail error.other("{file.display()}: {e}") }
}

// Short ways to save and open days of the ledger, in tests that have a fake disk.
import ./awards { Award, Status }
import ./book { Book }
import ./ledger { Ledger }
import ./samples { crew, day, price, run, terms_of }

pub fn award_for(row: Str, status: Status) -> Award {
  Award { run: run(row), crew: crew("NORTH D1 B1"), price: price(12.50), status }
}

pub fn save_day(date: Str, all: [Award]) { Ledger.lock("ledger", day(date)).save(all) }
pub fn open_day(date: Str) -> Book { Ledger.lock("ledger", day(date)).open_book(terms_of()) }

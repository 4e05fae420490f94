"""A large colony whose true history is known.

Each of 2,000 burrows is checked five times in each of 30 seasons. Its first bird stays throughout,
with a new band every ten seasons, and takes a new partner every five.
"""
from .api import items, ok

BURROWS, SEASONS, PARTNERS, FIRST_SEASON = 2000, 30, 6, 1990

# Bird 10 * b is the one that stays in burrow b, the next six are its partners, and the three after
# them are chicks. A partner's death is recorded only in the even burrows.
HISTORY = f"""
begin;
insert into burrow select 'B' || b from generate_series(1, {BURROWS}) b;
insert into bird (id, died_on)
  select 10 * b + n,
    case when b % 2 = 0 and n between 1 and 5 then make_date({FIRST_SEASON} + 5 * n, 6, 1) end
  from generate_series(1, {BURROWS}) b, generate_series(0, 9) n;
insert into band (bird_id, number, fitted_on, burrow, is_chick)
  select 10 * b, chr(69 + n) || 100000 + 10 * b, make_date({FIRST_SEASON} + 10 * n, 9, 1), null, false
  from generate_series(1, {BURROWS}) b, generate_series(0, 2) n
  union all
  select 10 * b + n, 'E' || 100000 + 10 * b + n, make_date({FIRST_SEASON} + 5 * (n - 1), 9, 1), null, false
  from generate_series(1, {BURROWS}) b, generate_series(1, {PARTNERS}) n
  union all
  select 10 * b + n, 'E' || 100000 + 10 * b + n, make_date({FIRST_SEASON} + 3 * n, 2, 1), 'B' || b, true
  from generate_series(1, {BURROWS}) b, generate_series(7, 9) n;
insert into burrow_check (burrow, date, readings, note, entered_by)
  select 'B' || b, make_date({FIRST_SEASON} + s, 11, visit), case visit
      when 1 then array[own]
      when 2 then array[partner]
      when 3 then array[own, partner]
      when 4 then array['*' || right(partner, 4)]
      else array[overlay(own placing '?' from 3 + s % 5)] end, '', 1
  from generate_series(1, {BURROWS}) b, generate_series(0, {SEASONS - 1}) s, generate_series(1, 5) visit,
    lateral (select chr(69 + s / 10) || 100000 + 10 * b as own,
      'E' || 100000 + 10 * b + 1 + s / 5 as partner) numbers;
select setval('bird_id_seq', (select max(id) from bird));
commit;
analyze bird, band, burrow_check;
"""


def expect_true_reports(visits_a_season=0):
    assert ok("GET", "/census") == {"birds": 10 * BURROWS, "dead": 5 * BURROWS // 2, "bands": 12 * BURROWS}
    assert len(items("/pairings")) == BURROWS * SEASONS
    assert len(items("/partnerships")) == BURROWS * PARTNERS
    assert len(items("/occupancy")) == BURROWS * (1 + PARTNERS)
    assert len(items("/sightings?season=2000")) == BURROWS * 6 + visits_a_season

    changes = items("/partner-changes")
    assert len(changes) == BURROWS * (PARTNERS - 1)
    for change in changes:
        assert change["cause"] == ("unknown" if change["bird"] // 10 % 2 else "death"), change

    chicks = items("/chicks")
    assert len(chicks) == 3 * BURROWS
    for chick in chicks:
        stayer = chick["chick"] // 10 * 10
        assert chick["likely_parents"] == [stayer, stayer + 1 + (chick["season"] - FIRST_SEASON) // 5]

// The routes that describe the railway.
import json { Json }
import server/db { Tx }
import server/http { Staff }
import server/verbs { Verbs }
import ./names { Code, Name }

pub fn add_routes(edit router: http.Router<Text>) {
  router.change("PUT /stations/:code", put_station)
}

data Naming is Json { name: Name }

fn put_station(_: Staff<Text>, edit tx: Tx, code: Code, given: Naming) {
  tx.execute("""
    insert into station (code, name) values ({code}, {given.name})
    on conflict (code) do update set name = excluded.name
    """)
}

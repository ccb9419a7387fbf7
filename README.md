# Which Villages Existed Together

An HTTP service, on Postgres, that dates archaeological sites by their pottery under rival chronologies.

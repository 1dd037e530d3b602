# Corridor Timing Plan Registry

An HTTP service on Postgres where traffic engineers draft signal timing plans, have them checked for
safety, and submit them for independent approval.

# What Each Client Really Pays
An HTTP service, on Postgres, that ranks a freelancer's clients by what an hour spent on each really earns.

# esd

Runs a contact discharge test plan on a discharge gun, through its controller's HTTP API.

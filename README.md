# Solar Relay Waking Hours

A UDP server that tells villagers when a solar wireless relay expects to be on.

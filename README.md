# Salvage pull ticket queue

A TCP server that sends a salvage yard's parts pullers to donor cars.

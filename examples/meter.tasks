# An electricity meter. Times are in microseconds, and stack sizes in bytes.
# name        period     deadline   cost    stack
sample        250        250        35      96
power_fail    1000000    400        60      128
radio_rx      5000       2000       180     384
pulse_led     10000      1500       40      64
metrology     20000      20000      2400    512
optical_port  10000      10000      450     320
tamper        100000     50000      900     256
relay         500000     30000      1200    192
mesh_routing  200000     100000     9000    1280
display       250000     250000     7000    640
tariff        1000000    500000     5000    448
dlms_server   500000     400000     28000   2048
encryption    1000000    600000     45000   1536
load_profile  900000000  5000000    60000   1024

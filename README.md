# Preserved Copy Census
A TCP server that collects storage audit reports, and works out which of a library's works still have enough recently verified, independent copies.

# Grave tenure expiry calculator

Works out when each cemetery plot's lease expires.

forward: checksum e27cf51db34b3e37, Counts { reads: 5163783, bytes_read: 1073741824, waits: 2, time_waited: 2.042ms, waits_avoided: 262142, bytes_fetched: 1073741824, bytes_guessed: 1073733632, bytes_used: 1073733632, bytes_in_vain: 0, requests: 262144 }
backward: checksum f2bd15a376ee1a61, Counts { reads: 5163783, bytes_read: 1073741824, waits: 2, time_waited: 2.042ms, waits_avoided: 262142, bytes_fetched: 1073741824, bytes_guessed: 1073733632, bytes_used: 1073733632, bytes_in_vain: 0, requests: 262144 }
eight_streams: checksum f4981b8be9e648cb, Counts { reads: 2000000, bytes_read: 289885476, waits: 200375, time_waited: 204.880912s, waits_avoided: 729773, bytes_fetched: 3911430144, bytes_guessed: 3078209536, bytes_used: 3031457792, bytes_in_vain: 46751744, requests: 954939 }
merge: checksum 87b7db7d7e190439, Counts { reads: 4771289, bytes_read: 1073741824, waits: 217, time_waited: 221.557ms, waits_avoided: 261927, bytes_fetched: 1074962432, bytes_guessed: 1074073600, bytes_used: 1072852992, bytes_in_vain: 1220608, requests: 262442 }
jumps: checksum 07f0ca6ad924e83a, Counts { reads: 17127128, bytes_read: 8713182720, waits: 376649, time_waited: 383.98116s, waits_avoided: 1981069, bytes_fetched: 18832220160, bytes_guessed: 17220108288, bytes_used: 8117014528, bytes_in_vain: 9103093760, requests: 4597710 }

@./byte_queue
=ByteQueue_advance#3629dd97 ddb0f0f7 524288 f9e580
=ByteQueue_clear#e2f54a92 00000000 2097152 000080
=ByteQueue_is_empty#a6ebf956 8af4d7c1 16777216 fcdf80
=ByteQueue_pop_into#46e406c4 c5a7a4f1 524288 f11180
=ByteQueue_push_back#e76544ca 4ae4b2e8 2097152 10dd8000007d3e807f00017dd15a7d1b740100010100010100017d00007f
=ByteQueue_size#1868d12d b8fe6473 4194304 42c980
=ByteQueue_waiting#5d3cf368 00000000 2097152 000080
@./read_ahead
=ReadAhead_note#af859af1 ef646a29 2097152 10dd8034507dbb347d56a87500017da8ff7f000080
@./seekbuf
=Offset_where#107182f2 afdcce09 262144 b78280
=Stream_copy_ready#1e625c85 e87f54cb 1048576 404d80
=Stream_copy_ready#2f10530b e87f54cb 524288 404d80
=Stream_copy_ready#ecbad553 e87f54cb 524288 404d80
=Stream_fetch#3593a489 a0c2941b 524288 d15a80abc3010000010000019a288045df803e8080585b012a3280000001000001
=Stream_fetch#6047b343 a0c2941b 1048576 d15a80abc3680000680000019a288045df803e8080585b802a3280000001000001
=Stream_fetch#ec397b30 a0c2941b 524288 d15a80abc3010000010000019a288045df803e8080585b012a3280000001000001
=Stream_fetch_after_output#95d43112 7b2aa0c7 524288 abc38082518000008000000110dd01abc301000001000001000001
=Stream_fetch_after_output#deca9f9d 7b2aa0c7 524288 abc38082518000008000000110dd01abc301000001000001000001
=Stream_flush#715125fc 226fa55c 524288 abc380000080000001
=Stream_flushes_by_line#22cb66af f0e05795 524288 22f780
=Stream_flushes_by_line#a38aea36 f0e05795 16777216 22f780
=Stream_flushes_by_line#fec2ea18 f0e05795 524288 22f780
=Stream_look_and_receive#23b06a64 63865e61 524288 abc3805c25010002801b74013e800195d701000101000001abc380000080000001
=Stream_look_and_receive#74c6eb19 63865e61 1048576 abc3805c25720002801b74723e807295d772000172000001abc380000080000001
=Stream_look_and_receive#fb5db486 63865e61 524288 abc3805c25010002801b74013e800195d701000101000001abc380000080000001
=Stream_make_room#7ee1173a bd9e305b 524288 3e8080000080abc3012a3201000001
=Stream_make_room#85ddbfa8 bd9e305b 524288 3e8080000080abc3012a3201000001
=Stream_make_room#fb56c99b bd9e305b 1048576 3e8080000079abc3802a3280000001
=Stream_make_way_for_output#c537356d ad45e635 524288 121680000001e09280
=Stream_move_to#70c57e7b 62aef67a 2097152 30fd80
=Stream_peek#e2edd898 09024bea 4096 345080000180bb3401000280000001abc380000080000001
=Stream_peek_byte_slowly#bb3787bd 1a627800 4096 abc38010dd80000067000080000001
=Stream_peek_slowly#8750720f 09c2f02b 4096 abc3800baa800baa01
=Stream_position#de37c4db 57ed0606 4194304 4f2e80
=Stream_read_byte_slowly#d864595b ab7cc54d 32768 10dd80345080000180bb3401000280bb3401000180000280000101abc380585b8000010110dd8010dd80000060000080000001
=Stream_read_until#06c6ce2a d3753a2d 2097152 3450801b7480000174bb34801b748810dd8838b901e040885f7b801f6001000101585b010001010001801b748c10dd8c38b97ee0408c3ae5801b748c46ba8c38b980e0408c602a8000010119f280000180585b0100018010dd80bb348000010110dd80000180abc374000174000080000001
=Stream_read_until#b99ade37 d3753a2d 524288 3450801b7401000180bb34011b740110dd0138b901e040015f7b011f6001000101585b010001010001011b740110dd0138b901e040013ae5011b740146ba0138b901e04001602a0100010119f201000101585b0100010110dd01bb340100010110dd80000101abc380000180000080000001
=Stream_read_until#d7fad027 d3753a2d 524288 3450801b7401000180bb34011b740110dd0138b901e040015f7b011f6001000101585b010001010001011b740110dd0138b901e040013ae5011b740146ba0138b901e04001602a0100010119f201000101585b0100010110dd01bb340100010110dd80000101abc380000180000080000001
=Stream_read_until_slowly#0e3cc1f0 063d5572 524288 0001801b7482e23c82abc38010dd802a3201bb3480000001abc380000180000101b350801b7482f57882000080
=Stream_read_until_slowly#8ed5fc7f 063d5572 524288 0001801b7482e23c82abc38010dd802a3201bb3480000001abc380000180000101b350801b7482f57882000080
=Stream_read_until_slowly#c4c457e2 063d5572 32768 0001801b7482e23c82abc37e10dd7e2a3260bb347e000001abc38100018000017eb350811b7482f57882000080
=Stream_ready#7c30aee4 b29a103d 2097152 3e80802a32802a3201
=Stream_ready#b4e31509 b29a103d 2097152 3e80802a32802a3201
=Stream_ready#c9678a74 b29a103d 2097152 3e80802a32802a3201
=Stream_receive#1c1a6317 5c9d3f23 524288 abc3803e8080abc301000001000001000280000001abc380fcdf800000012a3201
=Stream_receive#e6721dfb 5c9d3f23 1048576 abc3803e8080abc380000080000001000201000001abc301fcdf010000012a3272
=Stream_receive#ed55f621 5c9d3f23 524288 abc3803e8080abc301000001000001000280000001abc380fcdf800000012a3201
=Stream_receive_all#14522e2d 3b7ccad1 1048576 0001801b7482abc38010dd8093a280cdcb80000001000001000080
=Stream_report#328953bf e4ae339d 1048576 10dd8000015b000080
=Stream_seek#293cd630 6f0c5ced 4194304 3e80803e808000018000010110dd8070f6801b748000017e00017e000280585b7e000080000001000001
=Stream_seek_by#d10ff449 c59aae2e 1048576 825180000080000001
=Stream_seek_from#30e2a473 afe8cf22 1048576 dee280bb348000010110dd80abc380000080000001000001
=Stream_send#8b65780b 3b9eae45 262144 abc380d15a80abc36b00006b000001abc3803e8080abc37c1b747930fd7882517700007700000130fd7b30fd7f000001000001
=Stream_turn_to_writing#e08b3a01 6637b412 262144 3e808075c28000018000010110dd80585b80000001585b01000080
=Stream_unread#28e69f2a a2566ab7 4096 3e80809fea013e8080000280585b8010dd80000080ac4401
=Stream_unsaved_size#d6a9fe6a 4f99c18e 524288 2a3280
=Stream_use_up#544c2793 28b89990 1048576 3e808004ab80f50d01
=Stream_use_up#b9780823 28b89990 1048576 3e808004ab80f50d01
=Stream_use_up#eff19ca5 28b89990 1048576 3e808004ab80f50d01
=Stream_write#836e3e5d 4641a68c 524288 3e8080abc38000008000000146ba01cb100100010110dd010001011b740110dd010001011b74011f2d01cb10011b740168a40100010100010100010100010110dd0100010110dd01585b01ca7701000101000101000201abc301000101000001000001
=Stream_write#879df7e4 4641a68c 16777216 3e8080abc37d00007d00000146ba7ecb107e00017010dd7e00017a1b747e10dd790001011b747f1f2d7fcb107d1b748268a48200017600017d00017e00017e10dd7e00017e10dd76585b01ca777600017600017e00027eabc37000017000007e000001
=Stream_write#b7ea46ea 4641a68c 524288 3e8080abc38000008000000146ba01cb100100010110dd010001011b740110dd010001011b74011f2d01cb10011b740168a40100010100010100010100010110dd0100010110dd01585b01ca7701000101000101000201abc301000101000001000001
=Stream_write_by_line#2dd328bd 10a2b06d 8388608 3e808034500110dd01cdcb01000101000101000280585b0134508010dd80cdcb8000016f00028034508010dd7b0001011b7481b7fb8100017bcb107f1b748542eb85c20a7f1b7401f578015c2501000101000280585b7c00017f10dd80caa27c2acb7c1b740110dd010001011b74011f2d01cb10011b740168a40100010100010100010100010193a27ccdcb7c00000170f601dafb01cdcb01000001000001bb347f10dd8000008000000112166f30a46f00026f46ba6ecb106e00016e10dd010001011b740110dd010001011b74011f2d01cb10011b740168a40100010100010100010100010110dd0100010110dd01585b01ca770100010100010100016e00026fabc36f00016f00006f000001
=Stream_write_by_line#5782f7a3 10a2b06d 524288 3e808034508010dd80cdcb80000158000180000280585b5834508010dd80cdcb8000010100028034508010dd010001011b7401b7fb01000101cb10801b748642eb85c20a801b7401f578015c2501000101000280585b0100018010dd80caa2012acb011b740110dd010001011b74011f2d01cb10011b740168a40100010100010100010100010193a201cdcb0100000170f601dafb01cdcb01000001000001bb348010dd8000008000000112160130a40100020146ba01cb100100010110dd010001011b740110dd010001011b74011f2d01cb10011b740168a40100010100010100010100010110dd0100010110dd01585b01ca7701000101000101000101000201abc301000101000001000001
=Stream_write_by_line#ef066999 10a2b06d 524288 3e808034508010dd01cdcb01000180000180000280585b8034508010dd80cdcb8000010100028034508010dd010001011b7401b7fb01000101cb10801b748242eb82c20a7c1b747ff5787f5c250100017f000280585b8000010110dd80caa2802acb801b748010dd800001801b74011f2d01cb10011b740168a40100010100010100010100018093a280cdcb8000000170f601dafb01cdcb01000001000001bb340110dd8000008000000112160130a40100020146ba01cb100100010110dd010001011b740110dd010001011b74011f2d01cb10011b740168a40100010100010100010100010110dd0100010110dd01585b01ca7701000101000101000101000201abc301000101000001000001
=Stream_write_byte_slowly#34b498c4 67746cd1 32768 5f7b8046ba80cb108000018010dd010001011b740110dd010001011b74011f2d01cb10011b740168a40100010100010100010100010110dd0100010110dd01585b01ca7701000101000101000180000280abc3800001802a3280000001
=Stream_write_slowly#f3316756 47fa24fb 131072 0001801b7483abc38193a281cdcb81000001000001000080
=Tied_is_seekable_for_Device#dd3c771b 4f99c18e 1048576 2a3280
=Tied_read_for_Device#c735c88c 50246c2c 524288 abc380abc380000080000001000001
=Tied_wait_for_input#9963ed81 226fa55c 524288 abc380000080000001
@./simulated
=File_is_seekable_for_Device#a4952443 00000000 33554432 000080
=File_read_for_Device#1219a3d6 df02c38c 1048576 cb108000005c1c3480
=File_write_for_Device#ce074ca1 5a2be8b8 4194304 cb1080000001c040801b747f1b7401725d0100010100007f4f1a7b00010100007b
=Pipe_is_seekable_for_Device#8f3e61f3 00000000 4194304 000080
=Pipe_read_for_Device#425b888e 6a656323 524288 3e80800002010000012a3280
=Pipe_receive#000a9e10 00000000 524288 000080
=Pipe_send#fc42150d 4f99c18e 524288 2a3280
=Pipe_write_for_Device#306cebbc d0c39272 1048576 00028000000110dd80000001829380
=Scripted_admit#bf6e970b 9d881ddf 1048576 abc380000176000180000480000080a21976000001000001
=Scripted_is_seekable_for_Device#0306cbd9 4f99c18e 4194304 2a3280
=Scripted_plan_next#f1a3a33b 30ee5a9c 32768 585b801b7482c64180000080
=Scripted_read_for_Device#ab806350 5d1cf7d3 524288 abc380642480000080000001000001
=Scripted_write_for_Device#fc11df08 5d1cf7d3 1048576 abc380642480000080000001000001
=Terminal_is_seekable_for_Device#72961299 00000000 4194304 000080
=Terminal_read_for_Device#ad653091 6cee7a43 524288 10dd80abc380000001825180000180000101824080d1718000018076ce80
=Terminal_type_keys#25be68b1 426b716c 524288 585b801b748054c88057ce80000101000280000180000101000380c5ef8093a201cdcb01000080000001000001
=Terminal_write_for_Device#12b3e812 00000000 524288 000080
=text_of#28772b9b c95458fb 1048576 1b7480f5788042c901000080
@./window
=Window_advance#272730a5 ddb0f0f7 4194304 f9e580
=Window_advance_term#272730a5 1ed5e9aa 4194304 74b780
=Window_ahead#30b6dbea 0a11d454 16777216 10dd80657b80000078
=Window_capacity#058cefeb 00000000 8388608 000080
=Window_close_fast_paths#9e8b1f38 00000000 4194304 000080
=Window_has_room#29be11ec a7919878 2097152 10dd80c7c67f00007c
=Window_load#31b2f8d4 47ca9bb2 524288 12498093a2800ad880b78280000001000001000001
=Window_load#68ff38e9 47ca9bb2 1048576 12498093a2800ad880b78280000001000001000001
=Window_load#863de60d 47ca9bb2 524288 12498093a2800ad880b78280000001000001000001
=Window_load_behind#ab723c87 d7c1a2a9 8192 abc380cc7e802a32802a3201000001
=Window_miss#89837e9a 8ae65cab 2097152 cb10801b747f00007fc7557d1b747b00006f00007d
=Window_move_to#a8b3083f 73446490 2097152 70f680d15a7f00017f585b7d10dd80cdcb01000080
=Window_open_fast_bytes#a4cfce7b 066c20e4 32768 1b748010dd80000180000080
=Window_open_fast_reads#b9d34bd6 ead70aba 4194304 10dd8043af80000080
=Window_open_fast_writes#90a149db e4ae339d 4194304 10dd80000180000080
=Window_position#258cdbb7 0974dccb 8388608 676280
=Window_put#64ab2722 6f2d4d00 262144 cd3280585b7fca777d2a3280
=Window_put_and_save#f3ab60c1 e41158cd 8192 1b7480abc301000101000001d73c8000008070f601dafb010ad8010ad801b78201000001000001000001000001
=Window_save#08f75e04 b3b0e656 524288 10dd800000013e80800001800001801b748224d78093a280cdcb800000010000013e8080cb1080f13e80000080000001
=Window_save#112ee993 240c6e86 4194304 10dd800000753e80800001010001801b748224d78093a280cdcb800000010000013e808043af01cb1080b78280000001
=Window_save#4d9c4dfb b3b0e656 524288 10dd800000803e80010001010001011b740124d70193a201cdcb010000010000013e8001cb1001f13e01000001000001
=Window_save#7ee34163 b3b0e656 1048576 10dd8000007e3e807e00017e00017e1b748024d77e93a27ecdcb7e0000010000013e807ecb107ef13e7e00007e000001
=Window_slide#caf64192 ea28c194 4194304 7c3280b78280000001
=Window_step_back#23284daf ce25bdd3 4096 76ce80
=Window_unsaved_size#ef8697b5 b8fe6473 524288 42c980
=Window_valid_end#0eb282b2 10158797 16777216 f2e780
=read_some#47217e00 4ce36efe 524288 abc3801b7480000001000080000001
=read_some#49b108a9 4ce36efe 524288 abc3801b7480000001000080000001
=read_some#4e14393b 4ce36efe 1048576 abc3801b7480000001000080000001
=write_some#03d595ae b1f51d1a 524288 abc3801b748000000110dd80000001000080000001
=write_some#2cf96af4 b1f51d1a 4194304 abc3801b748000000110dd80000001000080000001
=write_some#bc2635cb b1f51d1a 1048576 abc3801b748000000110dd80000001000080000001

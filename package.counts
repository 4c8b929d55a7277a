@./bench/jobs
=Inputs_new#134393c9 60e8ec9d 1 f278801b74a80203a82a3280
=answer_prompts#138730ee 1428e848 1 9718801b74a8011ea80001801b74a8abc3a8abc3a8eddca80000010000010cba80
=copy_blocks#35be8d0c 63464ec9 1 43af8010dd90345090000190bb3401000290bb3401000190000290000101abc390585b9000010110dd9010dd90abc380000080000001642490000190000001000001
=copy_bytes#34c0a400 63b278ab 1 43af801b74b80001b800019e10ddb8bb34b800019e10ddb80001b8abc39e00019e0001b800010110ddb810ddb85f7bb81b74b8bb34b80001b80002b8abc39e00019e0001b800010110ddb80001b8000001abc380000080000001000001
=exchange_lines#4b7c7fca 10a76562 1 ba8a801b74a8abc3a85faaa0abc3a80001a8000101a5a2a8fd09a885a9a8000001000001000080
=make_text#5535156c 704ffd55 1 0001801b74a2585ba2cb10a7f7c3a7bb34a70001a21b74ac9499ac000080
=patch#1ba96173 53a30ed3 1048576 10dd8034508000017ebb347e000280bb347e00017e00028000017eabc37e585b7e00010110dd801b7480000001678380abc380000080000001000001000001
=patch_in_order#afaecb70 763cca3b 1 0001801b74a8abc3a8bb34a8000001abc380000080000001
=patch_scattered#e76512c4 a91bda8f 1 0001801b74a860d7a8abc3a8bb34a8000001000001abc380000080000001
=read_backward#d3333e3f 0aa494ac 1 abc3803a2f801b74a8948ea810dda83450a800019abb34a80002a8bb34a800019a0002a80001a8abc39a585b9a00010110dda88b0ba80000010000013f5280000001
=read_lines#d398cf3a 6dca79a6 1 000180abc3ac1b74ac14d3ac000080000001
=split_words#7494781f f1cb2d6f 1 0001801b74b50001b500019910ddb50001b5abc3990001990001b500010110ddb510ddb5cb10b51b74b30001b300010110ddb3bb34b300010110ddb30001b3abc3010001010001b300010110ddb30001b30000011b74b80001b800019d10ddb8bb34b800019d10ddb80001b8abc39d00019d0001b800010110ddb810ddb8cb10b81b74b3cb10b3f578b3f080b30001010002b3585b010001b3594eb781ebb30001b5000001b2a980000001
=write_chunks#fc4e8e55 0d1a81f2 1 43af801b74a8c548a828fea88251a8f095a8abc3a8bb34a8000001000001000001000001000001abc380000080000001
=write_in_pieces#1913d4b6 53497569 4 0001801b74880001881b74af453eaf10ddafbb34af000001000188abc380000080000001
@./byte_queue
=ByteQueue_advance#3629dd97 ddb0f0f7 4194304 f9e580
=ByteQueue_clear#e2f54a92 00000000 2097152 000080
=ByteQueue_is_empty#a6ebf956 8af4d7c1 33554432 fcdf80
=ByteQueue_pop_into#46e406c4 c5a7a4f1 524288 f11180
=ByteQueue_push_back#e76544ca 4ae4b2e8 16777216 10dd800000763e808000017ad15a7f1b740100010100010100017f000080
=ByteQueue_size#1868d12d b8fe6473 33554432 42c980
=ByteQueue_waiting#5d3cf368 00000000 4194304 000080
@./device_calls
=append_some#fce11c09 01a3acfb 2097152 10dd80000101abc38000018000010110dd801b748000000110dd8000010100018010dd80000080000001000001
=read_some#051535e7 31e77e18 524288 10dd80000101abc38000018000010110dd801b7480000001000080000001
=read_some#1ea53306 31e77e18 524288 10dd80000101abc38000018000010110dd801b7480000001000080000001
=read_some#dfd4b56d 31e77e18 1048576 10dd80000101abc38000018000010110dd801b7480000001000080000001
=write_some#315d6b27 01a3acfb 1048576 10dd80000101abc38000018000010110dd801b748000000110dd8000010100018010dd80000080000001000001
=write_some#34e90496 01a3acfb 4194304 10dd80000101abc38000018000010110dd801b748000000110dd8000010100018010dd80000080000001000001
=write_some#40482196 01a3acfb 524288 10dd80000101abc38000018000010110dd801b748000000110dd8000010100018010dd80000080000001000001
@./held_input
=HeldInput_clear#09604014 4f99c18e 2097152 2a3280
=HeldInput_is_empty#4c3ebe06 4f99c18e 8388608 2a3280
=HeldInput_size#de106ea9 4f99c18e 4194304 2a3280
@./read_ahead
=LoadSize_note_use#69b1862b 44d7f019 2097152 c24180
=LoadSize_note_waste#144721e1 db119a9e 524288 345080bb348056a878000080
=ReadAhead_has_used_last_load#02911acd c208cd80 131072 54c880f0807a00018028da8000007570f680cdcb80000080
=ReadAhead_is_going_back#2e28c98b 7a57deae 2097152 10dd80abc36f13626f000080
=ReadAhead_load#850b0961 a7e87695 524288 fd09804c7d803e8080275301000080000001000001
=ReadAhead_load#858d542b a7e87695 1048576 fd09804c7d803e8080275380000080000001000001
=ReadAhead_load#9cd494ff a7e87695 524288 fd09804c7d803e8080275301000080000001000001
=ReadAhead_load_behind#0c0d2186 38572974 8192 d9908005bc80000001
=ReadAhead_note_load#99930d73 d66ff3d2 1048576 10dd8010dd800000803e807a585b7a10dd65585b01000165e9017a
=ReadAhead_note_miss#e09e073b d5f38544 2097152 10dd80585b7d585b7f000080
=miss_of#92f0c5a8 ab186279 2097152 cb108012167f00007fc7b07d1b747b00006f00007d
@./seekbuf
=Device_is_seekable#41befc0c 4f99c18e 4194304 2a3280
=Device_is_seekable#54d8ee4d 4f99c18e 2097152 2a3280
=Device_is_seekable#5b85fe04 4f99c18e 4194304 2a3280
=Device_is_seekable#69da7775 4f99c18e 33554432 2a3280
=Device_is_seekable#75b41472 4f99c18e 4194304 2a3280
=Device_read#47157cf6 226fa55c 524288 abc380000080000001
=Device_read#584364da 226fa55c 1048576 abc380000080000001
=Device_read#5b1a9fd0 226fa55c 524288 abc380000080000001
=Device_read#7a7689ba 226fa55c 524288 abc380000080000001
=Device_read#a1d2a088 226fa55c 524288 abc380000080000001
=Device_write#230177c5 226fa55c 4194304 abc380000080000001
=Device_write#2d2fba93 226fa55c 1048576 abc380000080000001
=Device_write#7b3c80e9 226fa55c 1048576 abc380000080000001
=Device_write#d2a321a1 226fa55c 524288 abc380000080000001
=Device_write_at_end#57f097b5 226fa55c 2097152 abc380000080000001
=Stream_append#73c97463 a1473e96 16777216 d15a805f0c80abc36d00016d00000100018070f680abc301bb34010000013e8080abc37e644b7a00017a206e012a3280
=Stream_copy_ready#1e625c85 e87f54cb 1048576 404d80
=Stream_copy_ready#2f10530b e87f54cb 524288 404d80
=Stream_copy_ready#ecbad553 e87f54cb 524288 404d80
=Stream_fetch_after_output#95d43112 7b2aa0c7 524288 abc38082518000008000000110dd01abc301000001000001000001
=Stream_fetch_after_output#deca9f9d 7b2aa0c7 524288 abc38082518000008000000110dd01abc301000001000001000001
=Stream_fetch_from_device#2a2b7e34 c84fa891 524288 d15a803e8001585b01abc30100010100010110dd01000001000001abc3803e8080000201585b012a3280000001
=Stream_fetch_from_device#2c7d86c1 c84fa891 524288 d15a803e8001585b01abc30100010100010110dd01000001000001abc3803e8080000201585b012a3280000001
=Stream_fetch_from_device#7c33f72a c84fa891 1048576 d15a803e8068585b58abc36800016800010110dd68000068000001abc3803e8080000280585b802a3280000001
=Stream_flush#715125fc 90dcd8a1 524288 000280abc301000101000101abc380000180000080000101000001
=Stream_flush#b7a8f93f 90dcd8a1 32768 000280abc380000180000101abc368000168000080000101000001
=Stream_flushes_by_line#22cb66af f0e05795 524288 22f780
=Stream_flushes_by_line#a38aea36 f0e05795 67108864 22f780
=Stream_flushes_by_line#fec2ea18 f0e05795 524288 22f780
=Stream_load_if_going_back#344499f1 578bc871 524288 3e80803e8001000201abc301000101000001abc301000101000001000080
=Stream_load_if_going_back#82c0ddc5 578bc871 524288 3e80803e8001000201abc301000101000001abc301000101000001000080
=Stream_load_if_going_back#fe3ee456 578bc871 1048576 3e80803e8072000272abc301000101000001abc372000172000001000080
=Stream_make_way_for_output#c537356d ad45e635 524288 121680000001e09280
=Stream_move_to#70c57e7b 76e0feef 2097152 3e8080585b7130fd80
=Stream_peek#e2edd898 09024bea 4096 345080000180bb3401000280000001abc380000080000001
=Stream_peek_byte_slowly#bb3787bd 1a627800 4096 abc38010dd80000067000080000001
=Stream_peek_slowly#8750720f 93085150 4096 3e8080abc380000080000001016001abc30100010100000197cd01
=Stream_position#de37c4db 57ed0606 4194304 4f2e80
=Stream_put_back#bf6a7fa2 82f6d352 4096 3e8080497b8010dd800000800df801
=Stream_read_and_undo#30269402 197b82b2 4096 abc3802a32802a3201
=Stream_read_byte_slowly#d864595b ab7cc54d 32768 10dd80345080000180bb3401000280bb3401000180000280000101abc380585b8000010110dd8010dd80000060000080000001
=Stream_read_fully#c85c8956 9a2bdd62 1048576 0001801b74828ef680abc38010dd8000005cbb3480000101000101000001000080
=Stream_read_piece#3744e043 8393d6bf 1048576 abc3803e8080000280abc301000101000001abc380000080000001000201000001abc301fcdf010000012a3272
=Stream_read_piece#a78177c7 8393d6bf 524288 abc3803e8080000201abc301000101000001abc301000001000001000280000001abc380fcdf800000012a3201
=Stream_read_piece#d76b6c75 8393d6bf 524288 abc3803e8080000201abc301000101000001abc301000001000001000280000001abc380fcdf800000012a3201
=Stream_read_until#06c6ce2a d3753a2d 2097152 3450801b7480000174bb34801b748810dd8838b901e040885f7b801f6001000101585b010001010001801b748c10dd8c38b97ee0408c3ae5801b748c46ba8c38b980e0408c602a8000010119f280000180585b0100018010dd80bb348000010110dd80000180abc374000174000080000001
=Stream_read_until#b99ade37 d3753a2d 524288 3450801b7401000180bb34011b740110dd0138b901e040015f7b011f6001000101585b010001010001011b740110dd0138b901e040013ae5011b740146ba0138b901e04001602a0100010119f201000101585b0100010110dd01bb340100010110dd80000101abc380000180000080000001
=Stream_read_until#d7fad027 d3753a2d 524288 3450801b7401000180bb34011b740110dd0138b901e040015f7b011f6001000101585b010001010001011b740110dd0138b901e040013ae5011b740146ba0138b901e04001602a0100010119f201000101585b0100010110dd01bb340100010110dd80000101abc380000180000080000001
=Stream_read_until_slowly#0e3cc1f0 1f58a76e 524288 0001801b7482e23c82abc380abc38010dd802a3201bb3480000101000101000001abc380000180000101b350801b7482f57882000080
=Stream_read_until_slowly#8ed5fc7f 1f58a76e 524288 0001801b7482e23c82abc380abc38010dd802a3201bb3480000101000101000001abc380000180000101b350801b7482f57882000080
=Stream_read_until_slowly#c4c457e2 1f58a76e 32768 0001801b7482e23c82abc37eabc37e10dd7e2a3260bb347e000101000101000001abc38100018000017eb350811b7482f57882000080
=Stream_ready#7c30aee4 b29a103d 2097152 3e80802a32802a3201
=Stream_ready#b4e31509 b29a103d 2097152 3e80802a32802a3201
=Stream_ready#c9678a74 b29a103d 2097152 3e80802a32802a3201
=Stream_report#328953bf e4ae339d 1048576 10dd8000015b000080
=Stream_save_backlog#746effd7 ccfdedcd 2097152 0001803e8082000080825180585b80000001
=Stream_seek#293cd630 6f0c5ced 4194304 3e80803e808000018000010110dd8070f6801b748000017e00017e000280585b7e000080000001000001
=Stream_seek_by#d10ff449 c59aae2e 1048576 825180000080000001
=Stream_seek_from#30e2a473 afe8cf22 1048576 dee280bb348000010110dd80abc380000080000001000001
=Stream_send#8b65780b 0b557b3b 262144 abc380d15a80abc36b00006b000001abc3803e8080abc37c1b74792a3278abc3770000770000012a327b2a327f000001000001
=Stream_send_all#3219c85b a60e59a8 131072 0001801b7483abc381bb3481000001000080
=Stream_turn_to_writing#e08b3a01 6637b412 262144 3e808075c28000018000010110dd80585b80000001585b01000080
=Stream_undo_read#a15615fb 6dc0a73a 4096 3e8080585b80585b01000080
=Stream_use_up#544c2793 818a65e5 1048576 3e808043af8075c201000201585b01000101000080
=Stream_use_up#b9780823 818a65e5 1048576 3e808043af8075c201000201585b01000101000080
=Stream_use_up#eff19ca5 818a65e5 1048576 3e808043af8075c201000201585b01000101000080
=Stream_write#836e3e5d 4641a68c 524288 3e8080abc38000008000000146ba01cb100100010110dd010001011b740110dd010001011b74011f2d01cb10011b740168a40100010100010100010100010110dd0100010110dd01585b01ca7701000101000101000201abc301000101000001000001
=Stream_write#879df7e4 4641a68c 33554432 3e8080abc37e00007e00000146ba7ecb107e00017c10dd7d0001781b747c10dd780001011b747e1f2d7dcb107b1b748168a48000017400017b00017c00017c10dd7d00017c10dd74585b01ca777400017400017d00027eabc37c00017c00007e000001
=Stream_write#b7ea46ea 4641a68c 524288 3e8080abc38000008000000146ba01cb100100010110dd010001011b740110dd010001011b74011f2d01cb10011b740168a40100010100010100010100010110dd0100010110dd01585b01ca7701000101000101000201abc301000101000001000001
=Stream_write_by_line#2dd328bd acd096c3 16777216 3e808034500110dd01cdcb01000101000201000101000280585b0134508010dd7ecdcb7e00017e00028034507e10dd790001011b747fb7fb7f000179cb107d1b748342eb83c20a7d1b7401f578015c250100010100027e585b7a00017d10dd7ecaa27a2acb7a1b740110dd010001011b74011f2d01cb10011b740168a401000101000101000101000101bb347af08001bb347d10dd7e00007e00000112167e30a47e00027e46ba7dcb107d00017d10dd010001011b740110dd010001011b74011f2d01cb10011b740168a40100010100010100010100010110dd0100010110dd01585b01ca770100010100010100017d00027eabc37e00017e00007e000001
=Stream_write_by_line#5782f7a3 acd096c3 524288 3e808034508010dd80cdcb80000158000280000158000280585b5834508010dd80cdcb8000010100028034508010dd010001011b7401b7fb01000101cb10801b748642eb85c20a801b7401f578015c2501000101000280585b0100018010dd80caa2012acb011b740110dd010001011b74011f2d01cb10011b740168a401000101000101000101000101bb3401f08001bb348010dd8000008000000112160130a40100020146ba01cb100100010110dd010001011b740110dd010001011b74011f2d01cb10011b740168a40100010100010100010100010110dd0100010110dd01585b01ca7701000101000101000101000201abc301000101000001000001
=Stream_write_by_line#ef066999 acd096c3 524288 3e808034508010dd01cdcb01000180000280000180000280585b8034508010dd80cdcb8000010100028034508010dd010001011b7401b7fb01000101cb10801b748242eb82c20a7c1b747ff5787f5c250100017f000280585b8000010110dd80caa2802acb801b748010dd800001801b74011f2d01cb10011b740168a401000101000101000101000180bb3480f08001bb340110dd8000008000000112160130a40100020146ba01cb100100010110dd010001011b740110dd010001011b74011f2d01cb10011b740168a40100010100010100010100010110dd0100010110dd01585b01ca7701000101000101000101000201abc301000101000001000001
=Stream_write_byte_slowly#34b498c4 67746cd1 32768 5f7b8046ba80cb108000018010dd010001011b740110dd010001011b74011f2d01cb10011b740168a40100010100010100010100010110dd0100010110dd01585b01ca7701000101000101000180000280abc3800001802a3280000001
=Stream_write_slowly#f3316756 1d9c61f0 16777216 000280abc380000180000001abc372000172000080000001
=Tied_is_seekable_for_Device#dd3c771b 4f99c18e 2097152 2a3280
=Tied_read_for_Device#c735c88c 50246c2c 524288 abc380abc380000080000001000001
=Tied_wait_for_input#9963ed81 5928f950 524288 10dd80000101abc38000018000010110dd80000080000001
@./simulated
=File_is_seekable_for_Device#a4952443 00000000 33554432 000080
=File_read_for_Device#1219a3d6 df02c38c 1048576 cb108000005c1c3480
=File_write_at_end_for_Device#878f4092 226fa55c 2097152 abc380000080000001
=File_write_for_Device#ce074ca1 5a2be8b8 8388608 cb1080000001c040801b74801b7401725d010001010000804f1a7a00010100007a
=Pipe_is_seekable_for_Device#8f3e61f3 00000000 4194304 000080
=Pipe_read_for_Device#425b888e 6a656323 524288 3e80800002010000012a3280
=Pipe_receive#000a9e10 00000000 524288 000080
=Pipe_send#fc42150d 4f99c18e 524288 2a3280
=Pipe_write_for_Device#306cebbc 6a5825d1 1048576 00028000000110dd800000017c1680
=Scripted_admit#bf6e970b 9d881ddf 1048576 abc380000176000180000480000080a21976000001000001
=Scripted_is_seekable_for_Device#0306cbd9 4f99c18e 4194304 2a3280
=Scripted_plan_next#f1a3a33b 30ee5a9c 32768 585b801b7482c64180000080
=Scripted_read_for_Device#ab806350 a4956d8f 524288 abc38010dd80000101abc38000018000010110dd80000080000001000001
=Scripted_write_for_Device#fc11df08 a4956d8f 1048576 abc38010dd80000101abc38000018000010110dd80000080000001000001
=Terminal_is_seekable_for_Device#72961299 00000000 4194304 000080
=Terminal_read_for_Device#ad653091 669c702f 524288 10dd8095a2809cdf80000001cf498000018076ce80
=Terminal_type_keys#25be68b1 f6eabe2e 524288 585b801b748054c88057ce80000101000280000180000101000380c5ef80bb3401000080000001
=Terminal_write_for_Device#12b3e812 4f99c18e 524288 2a3280
=text_of#28772b9b c95458fb 1048576 1b7480f5788042c901000080
@./window
=Position_where#f52d5bb2 ab021bcf 4194304 cb1080cdcb80000080
=Window_advance#272730a5 ddb0f0f7 4194304 f9e580
=Window_ahead#30b6dbea 52a0584b 8388608 10dd802a3280000079
=Window_capacity#058cefeb 00000000 33554432 000080
=Window_has_room#29be11ec a7919878 2097152 10dd80c7c67f00007d
=Window_load#31b2f8d4 2802c3c7 524288 ac1a80f9e580000001
=Window_load#68ff38e9 2802c3c7 1048576 ac1a80f9e580000001
=Window_load#863de60d 2802c3c7 524288 ac1a80f9e580000001
=Window_load_behind#ab723c87 7b9b8329 8192 abc380df62802a32802a3201000001
=Window_make_room#9e80d3ac bd9e305b 524288 3e8080000080abc3012a3201000001
=Window_make_room#b3486d6e bd9e305b 1048576 3e8080000079abc3802a3280000001
=Window_make_room#b73433c5 bd9e305b 524288 3e8080000080abc3012a3201000001
=Window_move_to#a8b3083f 16f0fc41 2097152 70f680d15a7f00017f00017d000080
=Window_open_fast_bytes#a4cfce7b 066c20e4 32768 1b748010dd80000180000080
=Window_open_fast_reads#b9d34bd6 ead70aba 4194304 10dd8043af80000080
=Window_open_fast_writes#90a149db e4ae339d 4194304 10dd80000180000080
=Window_position#258cdbb7 ffb82307 8388608 188680
=Window_put#64ab2722 6f2d4d00 262144 cd3280585b7fca777d2a3280
=Window_put_and_save#f3ab60c1 05fb9572 8192 1b7480abc301000101000001fd0980000080e64e01
=Window_save#08f75e04 2cfd0cbb 524288 10dd800000013e80800001800001801b748212e380bb34800000013e808043af80000080
=Window_save#112ee993 2cfd0cbb 4194304 10dd800000753e80800001010001801b748212e380bb34800000013e808043af01000080
=Window_save#4d9c4dfb 2cfd0cbb 524288 10dd800000803e80010001010001011b740112e301bb34010000013e800143af01000001
=Window_save#7ee34163 2cfd0cbb 1048576 10dd8000007e3e807e00017e00017e1b748012e37ebb347e0000013e807e43af7e00007e
=Window_slide#caf64192 62aef67a 4194304 30fd80
=Window_step_back#23284daf ce25bdd3 4096 76ce80
=Window_unsaved_size#ef8697b5 b8fe6473 524288 42c980
=Window_valid_end#0eb282b2 10158797 16777216 f2e780
=to_position#f85616c1 3da6531d 4194304 3e808000018000010110dd80000080000001
